test "coils are numbered so that each branch is a range" {
  leaflet = Sprout { opening: 2, length: 3, spring: :yellow }
  frond = Sprout { opening: 4, length: 6, spring: :green, sides: [leaflet] }
  plant = Plant([
    Sprout { length: 10, spring: :pink, sides: [frond, leaflet] },
    Sprout { length: 5, spring: :blue },
  ])

  expect plant.coils.map(coil => coil.parent else -1) == [-1, 0, 1, 0, -1]
  expect plant.coils.map(coil => Int(coil.branch_end)) == [4, 3, 3, 4, 5]
  expect plant.is_within(2, 0) and plant.is_within(1, 1)
  expect not plant.is_within(3, 1) and not plant.is_within(0, 1)
  expect plant.capacity() == 27
}
