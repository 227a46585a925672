import ../rules/garden
import ../rules/play { Kit, Play, Tool }
import ../rules/samples { Bud, Small, fern_of, small_plant, stem, stiff_frond, weak_frond }
import ./pose { open_pose }

test "a spot on a leaflet picks its frond, and one in the sky picks nothing" {
  var fern = Fern(garden.grow(0))
  while fern.blow() is not none {}
  tubes = open_pose(fern.plant)
  expect fern.plant.coils[8].parent == 1
  expect coil_near(fern, tubes, tubes[8].at(1.0), 1.0) == 1
  expect coil_near(fern, tubes, tubes[0].at(6.0), 1.0) == 0
  expect coil_near(fern, tubes, Spot { x: -40.0, y: -60.0 }, 2.0) is none
}

test "a peg is picked before the stem beside it" {
  var fern = Fern(garden.grow(0))
  while fern.blow() is not none {}
  tubes = open_pose(fern.plant)
  handles = tubes[1].peg_end()
  between = Spot { ..handles, x: handles.x + 1.5 }
  expect coil_near(fern, tubes, between, 2.5) == 0
  fern.pinch(1)
  expect coil_near(fern, tubes, between, 2.5) == 1
}

test "the keys go round the coils that are uncovered" {
  var fern = Fern(small_plant())
  for _ in 0..3 { _ = fern.blow() }
  expect next_coil(fern, none, false) == stem
  expect next_coil(fern, stem, true) == stiff_frond
  expect next_coil(fern, stiff_frond, true) == stem

  while fern.blow() is not none {}
  expect next_coil(fern, stem, false) == weak_frond
}

type Turn { breath: Small, steps: Small, tool: Tool, rest: Small }

test "once round with the keys takes back every peg and pin, whatever the fern has done since" (
  buds: [Bud; 8],
  turns: [Turn; 6],
) {
  var play = Play(fern_of(buds), Kit { pegs: 3, pins: 3 }, 11.0)
  var chosen: Int? = none
  for turn in turns {
    play.advance(F64(turn.breath), true)
    for _ in 0..=turn.steps { chosen = next_coil(play.fern, chosen, turn.steps % 2 == 0) }
    _ = play.apply(turn.tool, chosen else panic("a stem can always be chosen"))
    play.advance(F64(turn.rest), false)
  }

  for _ in 0..play.fern.air.size {
    chosen = next_coil(play.fern, chosen, true)
    id = chosen else panic("a stem can always be chosen")
    for tool in Tool.all {
      if play.is_applied(tool, id) { _ = play.apply(tool, id) }
    }
  }

  expect play.fern.pegs.is_empty() and play.fern.holes.is_empty()
}
