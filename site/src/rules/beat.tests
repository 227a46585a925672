// These hold random plants to the brief. They follow parents, and use none of the fern's helpers.
import ./model { air_after_beat }
import ./samples { Bud, Small, fern_of, fill, small_plant, weak_frond }

type Step = blow(Small) | rest(Small) | pinch(Small) | release(Small) | prick(Small) | patch(Small)

// A coil, its parent, and so on down to the rock.
fn lineage(fern: Fern, id: Int) -> List<Int> {
  var found: List<Int> = [id]
  while fern.plant.coils[found[found.size - 1]].parent is some(parent) { found.push(parent) }
  found
}

fn nearest_peg(fern: Fern, id: Int) -> Int? {
  lineage(fern, id).first_where(it => fern.pegs.has(it))
}

fn units_in(fern: Fern, peg: Int) -> Int {
  List
    .filled_by(fern.air.size, id => if lineage(fern, id).has(peg) { fern.air[id] } else { 0 })
    .sum()
}

fn is_passed(fern: Fern, id: Int) -> Bool {
  parent = fern.plant.coils[id].parent else return true
  fern.air[parent] > fern.plant.coils[id].opening
}

// Whether a whole coil was uncovered, and had room, both before and after a beat.
fn was_waiting(before: Fern, after: Fern, id: Int) -> Bool {
  is_passed(before, id)
    and is_passed(after, id)
    and before.air[id] < before.plant.coils[id].length
    and not lineage(before, id).any(it => before.holes.has(it))
}

fn check_beat(before: Fern, after: Fern) {
  coils = before.plant.coils
  for id, coil in coils {
    if after.air[id] <= before.air[id] { continue }
    expect is_passed(before, id)
    for other in 0..coils.size {
      if nearest_peg(before, other) == nearest_peg(before, id)
          and was_waiting(before, after, other) {
        expect Int(coil.spring) <= Int(coils[other].spring)
      }
    }
  }

  for peg in before.pegs {
    if before.holes.any(hole => lineage(before, hole).has(peg)) { continue }
    expect units_in(after, peg) == units_in(before, peg)
  }
}

fn play_checked(edit fern: Fern, beats: Int, is_blowing: Bool) {
  for number in 0..beats {
    before = copy fern
    expect play_beat(edit fern, number, is_blowing) or fern.air == before.air
    expect fern.air == air_after_beat(before, number, is_blowing)
    check_beat(before, fern)
  }
}

fn take_step(edit fern: Fern, step: Step) {
  count = fern.air.size
  match step {
    :blow(time) => play_checked(edit fern, time * 3, true)
    :rest(time) => play_checked(edit fern, time * 2, false)
    :pinch(id) => fern.pinch(id % count)
    :release(id) => fern.release(id % count)
    :prick(id) => fern.prick(id % count)
    :patch(id) => fern.patch(id % count)
  }
}

test "any play keeps the rules, and never leaves a fern stuck" (
  buds: List<Bud>,
  steps: [Step; 16],
) {
  var fern = fern_of(buds)
  play_checked(edit fern, 15, true)
  for step in steps { take_step(edit fern, step) }

  for id in 0..fern.air.size {
    fern.release(id)
    fern.patch(id)
  }

  play_checked(edit fern, fern.plant.capacity(), false)
  expect fern.air.all(units => units == 0)
  play_checked(edit fern, fern.plant.capacity(), true)
  expect fern.air == fern.plant.coils.map(coil => Int(coil.length))
}

// Random play seldom gets several tools onto one open branch, so this starts with them there.
test "a full fern that's pinched and pricked all over keeps the rules" (
  buds: [Bud; 8],
  pegs: [Small; 3],
  holes: [Small; 2],
  steps: [Step; 6],
) {
  var fern = fern_of(buds)
  fill(edit fern)
  for id in pegs { take_step(edit fern, :pinch(id)) }
  for id in holes { take_step(edit fern, :prick(id)) }
  play_checked(edit fern, 60, false)
  for step in steps { take_step(edit fern, step) }
}

test "a pinhole takes only part of a breath, so stiffer coils still open" {
  var fern = Fern(small_plant())
  play_checked(edit fern, 5, true)
  fern.prick(weak_frond)
  play_checked(edit fern, 19, true)
  expect fern.air == [8, 4, 3, 0]
}
