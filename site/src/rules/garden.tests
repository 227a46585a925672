import ./fern { Fern }

// The springs that take air as a fern fills, without repeats in a row.
fn opening_order(number: Size) -> List<Spring> {
  var fern = Fern(grow(number)), order = List<Spring>()
  while fern.blow() is some(id) {
    spring = fern.plant.coils[id].spring
    if order.last() != spring { order.push(spring) }
  }

  expect fern.air.sum() == fern.plant.capacity()
  order
}

test "a lady fern opens a frond's leaflets before the rest of its stem" {
  expect opening_order(0)[..4] == [:violet, :blue, :green, :blue]
}

test "a firework fern opens its stems, then its fronds, and then its leaflets" {
  expect opening_order(1) == [:yellow, :green, :blue, :violet, :pink]
}

test "a harlequin fern opens its stiffer fronds one color at a time" {
  order = opening_order(2)
  expect order[order.size - 3..] == [:blue, :violet, :pink]
}

test "each fern has three stems, and differs from the last of its species" {
  number = each(0..6)
  expect grow(number).coils.count(coil => coil.parent is none) == 3
  expect grow(number) != grow(number + 3)
}
