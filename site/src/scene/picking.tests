import math { pi }
import ../rules/garden
import ../rules/play { Kit, Play, Tool }
import ../rules/samples {
  Bud, Small, fern_of, fill, full_fern, largest_shape, small_plant, stem, stiff_frond, weak_frond,
}
import ../rules/shape { plant_of }
import ./marks { pin_head, tag_of, tags_on }
import ./motion { Motion }
import ./pose { open_pose }

test "a spot on a leaflet picks its frond, and one in the sky picks nothing" {
  var fern = full_fern(garden.grow(0))
  tubes = open_pose(fern.plant)
  expect fern.plant.coils[8].parent == 1
  expect coil_near(fern, tubes, tubes[8].at(1.0), 1.0, 0.15) == 1
  expect coil_near(fern, tubes, tubes[0].at(6.0), 1.0, 0.15) == 0
  expect coil_near(fern, tubes, Spot { x: -40.0, y: -60.0 }, 2.0, 0.15) is none
}

test "a peg is picked before the stem beside it" {
  var fern = full_fern(garden.grow(0))
  tubes = open_pose(fern.plant)
  handles = tubes[1].peg_end()
  between = Spot { ..handles, x: handles.x + 1.5 }
  expect coil_near(fern, tubes, between, 2.5, 0.15) == 0
  fern.pinch(1)
  expect coil_near(fern, tubes, between, 2.5, 0.15) == 1
}

test "the keys go round the coils that are uncovered" {
  var fern = Fern(small_plant())
  for _ in 0..3 { _ = fern.blow() }
  expect next_coil(fern, none, false) == stem
  expect next_coil(fern, stem, true) == stiff_frond
  expect next_coil(fern, stiff_frond, true) == stem

  fill(edit fern)
  expect next_coil(fern, stem, false) == weak_frond
}

type Turn { breath: Small, steps: Small, tool: Tool, rest: Small }

test "once round with the keys takes back every peg and pin, whatever the fern has done since" (
  buds: [Bud; 8],
  turns: [Turn; 6],
) {
  var play = Play(fern_of(buds), Kit { pegs: 3, pins: 3 }, 11.0)
  var chosen: Int? = none
  for turn in turns {
    play.advance(F64(turn.breath), true)
    for _ in 0..=turn.steps { chosen = next_coil(play.fern, chosen, turn.steps % 2 == 0) }
    _ = play.apply(turn.tool, chosen else panic("a stem can always be chosen"))
    play.advance(F64(turn.rest), false)
  }

  for _ in 0..play.fern.air.size {
    chosen = next_coil(play.fern, chosen, true)
    id = chosen else panic("a stem can always be chosen")
    for tool in Tool.all {
      if play.is_applied(tool, id) { _ = play.apply(tool, id) }
    }
  }

  expect play.fern.pegs.is_empty() and play.fern.holes.is_empty()
}

// A garden fern that was filled, and has since let out this much of its air.
fn sinking_fern(species: Size, percent: Int) -> Fern {
  var fern = full_fern(garden.grow(species))
  for _ in 0..fern.plant.capacity() * percent / 100 { _ = fern.exhale() }
  fern
}

fn tubes_of(fern: Fern) -> List<Tube> { pose.pose(fern.plant, Motion(fern).stances(fern, true)) }

fn stems_and_fronds(fern: Fern) -> List<Int> {
  List.filled_by(fern.air.size, id => Int(id)).filter(id => not fern.plant.is_leaflet(id))
}

// The size of a pixel on a phone, a laptop and a large screen.
const pixels = [0.35, 0.15, 0.07]

fn clicked(fern: Fern, tubes: [Tube], spot: Spot, pixel: F64) -> Int? {
  coil_near(fern, tubes, spot, 16.0 * pixel, pixel)
}

test "a pin's head picks its own coil, whatever is behind it" {
  species = each(0..3)
  tubes = tubes_of(sinking_fern(species, each(0, 50, 90, 100)))
  full = sinking_fern(species, 0)
  for id in stems_and_fronds(full) {
    var fern = copy full
    fern.prick(id)
    for pixel in pixels {
      expect clicked(fern, tubes, pin_head(fern, tubes, id), pixel) == id
    }
  }
}

test "a peg and its tag pick their own coil, and take no click that's on another" {
  unpinched = sinking_fern(each(0..3), each(0, 50, 90))
  pixel = each(pixels)
  tubes = tubes_of(unpinched)
  coils = stems_and_fronds(unpinched).filter(id => unpinched.is_uncovered(id))
  on_coils = coils.flat_map(id => tubes[id].seam(0.0) + [tubes[id].roll_center()])
  for id in coils {
    var fern = copy unpinched
    fern.pinch(id)
    size = tubes[id].tool_size()
    peg = List.filled_by(9, i => tubes[id].grip().ahead((F64(i) / 2.0 - 1.0) * size))
    tag = tag_of(fern, tubes, id, pixel)
    edges = List.filled_by(8, i => tag.center.turned(F64(i) * pi / 4.0).ahead(9.0 * pixel))
    ends = [-1.0, 1.0].map(side => tag.center.to_right(side * (tag.width() / 2.0 - 1.0) * pixel))
    for spot in peg + edges + ends { expect clicked(fern, tubes, spot, pixel) == id }

    for spot in on_coils {
      is_hidden = peg.any(part => part.distance_to(spot) < size)
        or tag.center.distance_to(spot) <= tag.width() / 2.0 * pixel
      if is_hidden or tag.center.distance_to(spot) > 8.0 { continue }
      expect clicked(fern, tubes, spot, pixel) == clicked(unpinched, tubes, spot, pixel)
    }
  }
}

test "where two tags would overlap, each picks its own peg" {
  var fern = sinking_fern(0, 0)
  tubes = tubes_of(fern)
  fronds = fern.plant.sides_of(0)
  (first, second) = each((fronds[10], fronds[12]), (fronds[12], fronds[10]))
  fern.pinch(first)
  fern.pinch(second)

  pixel = 0.35
  (a, b) = (tag_of(fern, tubes, first, pixel).center, tag_of(fern, tubes, second, pixel).center)
  expect a.distance_to(b) < 20.0 * pixel
  for i, tag in tags_on(fern, tubes, pixel) {
    expect clicked(fern, tubes, tag.center, pixel) == fern.pegs[i]
  }
}

test "in a fern that's curled up, each frond is picked by its outline, and each stem by its roll" {
  fern = Fern(plant_of(largest_shape()))
  (tubes, open_tubes, pixel) = (tubes_of(fern), open_pose(fern.plant), each(pixels))
  for id in stems_and_fronds(fern) {
    is_stem = fern.plant.coils[id].parent is none
    spot = if is_stem { tubes[id].roll_center() } else { open_tubes[id].at(10.0) }
    expect part_near(fern, tubes, open_tubes, spot, 16.0 * pixel, pixel) == id
  }
}
