import ./samples { full_fern }
import ./shape { Frond, Stem, plant_of }

// A full green stem, with a small yellow frond on each of its first five buds.
fn five_fronds() -> Fern {
  fronds = List.filled_by(5, bud => Frond { bud, size: :small, spring: :yellow })
  full_fern(plant_of([Stem { place: :middle, spring: :green, fronds }]))
}

fn recorded(edit history: History, before: Fern, rebuilt: Rebuilt) -> Fern {
  history.record(before, rebuilt)
  rebuilt.fern
}

test "what she grew waits for its peg, or its stem's, to be released" {
  (peg, refusal) = each((26, building.Refusal.has_peg), (0, building.Refusal.holds_sealed_air))
  var history = History()
  before = five_fronds()
  grown = building.grow_frond(before, 0, Frond { bud: 9, size: :large, spring: :pink })
  var fern = recorded(edit history, before, grown)
  _ = fern.blow()
  fern.pinch(peg)
  expect history.undo(fern) fails refusal
  fern.release(peg)
  expect history.undo(fern).fern == before and history.steps.is_empty()
}

test "a stem gets back only the pins that are spare, oldest first" {
  var history = History(), fern = building.grow_stem(five_fronds(), :blue).fern
  for id in [11, 0, 6, 1] { fern.prick(id) }
  fern = recorded(edit history, fern, building.snip(fern, 0))
  fern.prick(0)
  expect history.undo(fern).fern.holes == [26, 11, 0, 6]
}

test "the twenty newest steps are kept, and painting a stem its own color takes no place" {
  var history = History(), fern = building.seedling()
  for spring in [Spring.violet] + List.filled_by(20, i => [Spring.blue, :pink][i % 2]) {
    for _ in 0..2 {
      fern = recorded(edit history, fern, building.paint(fern, 0, spring))
    }
  }

  for _ in 0..20 { fern = history.undo(fern).fern }
  expect fern.plant.coils[0].spring == :violet and history.steps.is_empty()
}

test "what comes back behind a peg has no pin, even if its stem has one" {
  var history = History(), fern = five_fronds()
  pins = each([1][..], [0, 1][..], [1, 6][..])
  for id in pins { fern.prick(id) }
  fern = recorded(edit history, fern, building.snip(fern, 1))
  fern.pinch(0)
  expect history.undo(fern).fern.holes == pins.filter(id => id != 1)
}
