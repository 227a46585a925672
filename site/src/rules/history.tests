import ./building { play_with, seedling }
import ./moves { Move, Part, make_move, parts_of }
import ./play { Play }
import ./samples { Small, full_fern }
import ./shape { Frond, Site, Stem, plant_of, stems_of }

// A full green stem, with a small yellow frond on each of its first five buds.
fn five_fronds() -> Fern {
  fronds = List.filled_by(5, bud => Frond { bud, size: :small, spring: :yellow })
  full_fern(plant_of([Stem { place: :middle, spring: :green, fronds }]))
}

fn recorded(edit history: History, before: Fern, rebuilt: Rebuilt) -> Fern {
  history.record(before, rebuilt)
  rebuilt.fern
}

test "what she grew waits for its peg, or its stem's, to be released" {
  (peg, refusal) = each((26, building.Refusal.has_peg), (0, building.Refusal.holds_pinched_air))
  var history = History()
  before = five_fronds()
  grown = building.grow_frond(before, 0, Frond { bud: 9, size: :large, spring: :pink })
  var fern = recorded(edit history, before, grown)
  _ = fern.blow()
  fern.pinch(peg)
  expect history.undo(fern) fails refusal
  fern.release(peg)
  expect history.undo(fern).fern == before and history.steps.is_empty()
}

test "a stem gets back only the pins that are spare, oldest first" {
  var history = History(), fern = building.grow_stem(five_fronds(), :blue).fern
  for id in [11, 0, 6, 1] { fern.prick(id) }
  fern = recorded(edit history, fern, building.snip(fern, 0))
  fern.prick(0)
  undone = history.undo(fern)
  expect undone.fern.holes == [26, 11, 0, 6] and undone.left_out == LeftOut { pins: 1 }
}

test "the twenty newest steps are kept, and painting a stem its own color takes no place" {
  var history = History(), fern = seedling()
  for spring in [Spring.violet] + List.filled_by(20, i => [Spring.blue, :pink][i % 2]) {
    for _ in 0..2 {
      fern = recorded(edit history, fern, building.paint(fern, 0, spring))
    }
  }

  for _ in 0..20 { fern = history.undo(fern).fern }
  expect fern.plant.coils[0].spring == :violet and history.steps.is_empty()
}

test "what comes back behind a peg has no pin, even if its stem has one" {
  var history = History(), fern = five_fronds()
  pins = each([1][..], [0, 1][..], [1, 6][..])
  for id in pins { fern.prick(id) }
  fern = recorded(edit history, fern, building.snip(fern, 1))
  fern.pinch(0)
  undone = history.undo(fern)
  expect undone.fern.holes == pins.filter(id => id != 1)
  expect undone.left_out == LeftOut { air: 18, pins: 1, is_behind_peg: true }
}

// The model of Undo remembers the whole fern as it was before each step. This gives the parts after
// going back to one, or none if a peg forbids it. It leaves running out of pins to the test.
fn modeled_undo(now: [Part], before: [Part]) -> List<Part>? {
  for part in now {
    if before.any(it => it.site == part.site) { continue }
    is_pinched = now.any(it => it.site == Site { place: part.site.place } and it.has_peg)
    if part.has_peg or (is_pinched and part.air.sum() > 0) { return none }
  }

  before.map(was => {
    if now.first_where(it => it.site == was.site) is some(kept) {
      return Part { ..kept, spring: was.spring }
    }

    stem = now.first_where(it => it.site == Site { place: was.site.place }) else return was
    is_shut_out = stem.has_peg or stem.air[0] <= 2 + 3 * (was.site.bud else 0)
    air = was.air.map(units => if is_shut_out { 0 } else { units })
    Part { ..was, air, has_pin: was.has_pin and not stem.has_peg }
  })
}

fn check_undo(edit play: Play, edit history: History, edit past: List<List<Part>>) {
  now = parts_of(play.fern)
  expected = modeled_undo(now, past[past.size - 1]) else {
    expect history.undo(play.fern) fails :has_peg | :holds_pinched_air
    return
  }

  play = play_with(history.undo(play.fern).fern)
  _ = past.pop()
  parts = parts_of(play.fern)
  expect parts.size == expected.size and plant_of(stems_of(play.fern.plant)) == play.fern.plant
  expect play.fern.holes.size == min(expected.count(it => it.has_pin), 4)
  for i, part in expected {
    is_back = now.all(it => it.site != part.site)
    expect parts[i] == part or (is_back and parts[i] == Part { ..part, has_pin: false })
  }
}

fn shape_of(parts: [Part]) -> List<(Site, Spring, Int)> {
  parts.map(it => (it.site, it.spring, it.holds))
}

// A turn that's none is an Undo.
test "any undoing matches the model, and undoing it all gives back the fern that she had" (
  fronds: [Frond; 4],
  pricked: [Small; 3],
  turns: [Move?; 30],
) {
  var play = play_with(seedling()), history = History(), past = List<List<Part>>()
  start = fronds.map(frond => Move.frond(0, frond)) + [Move.stem(:blue), Move.blow(8)]
  for turn in (start + pricked.map(pick => Move.tool(pick, :pin))).map(it => some(it)) + turns {
    if turn is some(move) {
      before = parts_of(play.fern)
      make_move(edit play, edit history, move) catch _ {}
      if shape_of(parts_of(play.fern)) != shape_of(before) { past.push(before) }
      if past.size > 20 { _ = past.remove(0) }
    } else if not past.is_empty() {
      check_undo(edit play, edit history, edit past)
    }

    expect history.steps.size == past.size
  }

  first = shape_of(past.first() else parts_of(play.fern))
  for peg in copy play.fern.pegs { _ = play.apply(:peg, peg) }
  for _ in 0..past.size { check_undo(edit play, edit history, edit past) }
  expect history.steps.is_empty() and shape_of(parts_of(play.fern)) == first
}
