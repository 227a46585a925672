import ../rules/garden
import ../rules/samples { small_plant, stem, stiff_frond, weak_frond }
import ./pose { open_pose }

test "a spot on a leaflet picks its frond, and one in the sky picks nothing" {
  var fern = Fern(garden.grow(0))
  while fern.blow() is not none {}
  tubes = open_pose(fern.plant)
  expect fern.plant.coils[8].parent == 1
  expect coil_near(fern, tubes, tubes[8].at(1.0), 1.0) == 1
  expect coil_near(fern, tubes, tubes[0].at(6.0), 1.0) == 0
  expect coil_near(fern, tubes, Spot { x: -40.0, y: -60.0 }, 2.0) is none
}

test "a peg is picked before the stem beside it" {
  var fern = Fern(garden.grow(0))
  while fern.blow() is not none {}
  tubes = open_pose(fern.plant)
  handles = tubes[1].peg_end()
  between = Spot { ..handles, x: handles.x + 1.5 }
  expect coil_near(fern, tubes, between, 2.5) == 0
  fern.pinch(1)
  expect coil_near(fern, tubes, between, 2.5) == 1
}

test "the keys go round the coils that are uncovered" {
  var fern = Fern(small_plant())
  for _ in 0..3 { _ = fern.blow() }
  expect next_coil(fern, none, false) == stem
  expect next_coil(fern, stem, true) == stiff_frond
  expect next_coil(fern, stiff_frond, true) == stem

  while fern.blow() is not none {}
  expect next_coil(fern, stem, false) == weak_frond
}
