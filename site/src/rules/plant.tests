test "coils are numbered so that each branch is a range" {
  leaflet = Sprout { opening: 2, length: 3, spring: :yellow }
  frond = Sprout { opening: 4, length: 6, spring: :green, sides: [leaflet] }
  plant = Plant([
    Sprout { length: 10, spring: :pink, sides: [frond, leaflet] },
    Sprout { length: 5, spring: :blue },
  ])

  expect plant.coils.map(coil => coil.parent else -1) == [-1, 0, 1, 0, -1]
  expect plant.coils.map(coil => Int(coil.branch_end)) == [4, 3, 3, 4, 5]
  expect plant.is_within(2, 0) and plant.is_within(1, 1)
  expect not plant.is_within(3, 1) and not plant.is_within(0, 1)
  expect plant.capacity() == 27
}

test "a frond is named by its color and number, and by its stem if there are several" {
  frond = Sprout { length: 4, spring: :green, sides: [Sprout { length: 3, spring: :yellow }] }
  stem = Sprout { length: 9, spring: :pink, sides: [frond, frond] }
  expect Plant([stem]).name_of(0) == "main stem"
  expect Plant([stem]).name_of(3) == "green frond 2"

  pair = Plant([stem, Sprout { ..stem, form: Form { lean: -0.7 } }])
  expect pair.name_of(0) == "middle stem"
  expect pair.name_of(6) == "green frond 1, left stem"
}
