import ./plant { Spring, Sprout }
import ./samples { Bud, Small, fern_of, leaflet, small_plant, stem, stiff_frond, weak_frond }

fn blow_in(edit fern: Fern, units: Int) {
  for _ in 0..units { _ = fern.blow() }
}

fn let_out(edit fern: Fern, units: Int) {
  for _ in 0..units { _ = fern.exhale() }
}

fn blown(units: Int) -> Fern {
  var fern = Fern(small_plant())
  blow_in(edit fern, units)
  fern
}

test "a side coil waits until its parent has unrolled past it, however weak it is" {
  expect blown(5).air == [5, 0, 0, 0]
  expect blown(6).air == [5, 0, 1, 0]
  expect blown(10).air == [5, 0, 5, 0]
  expect blown(11).air == [5, 0, 5, 1]
}

test "the weakest spring opens all the way before a stiffer one moves" {
  expect blown(13).air == [5, 0, 5, 3]
  expect blown(14).air == [5, 0, 6, 3]
  expect blown(17).air == [8, 0, 6, 3]
  expect blown(21).air == [8, 4, 6, 3]
}

test "a full fern takes no more, and an empty one gives none" {
  var full = blown(21), empty = blown(0)
  expect full.blow() is none and empty.exhale() is none
}

test "equal springs unroll side by side" {
  var fern = Fern(Plant([Sprout { length: 4, spring: :blue }, Sprout { length: 8, spring: :blue }]))
  blow_in(edit fern, 6)
  expect fern.air == [2, 4]
}

test "the stiffest spring snaps back first, but never over a side coil that's out" {
  var fern = blown(21)
  let_out(edit fern, 4)
  expect fern.air == [8, 0, 6, 3]
  let_out(edit fern, 4)
  expect fern.air == [5, 0, 5, 3]
  let_out(edit fern, 8)
  expect fern.air == [5, 0, 0, 0]
  let_out(edit fern, 5)
  expect fern.air == [0, 0, 0, 0]
}

test "a peg traps a frond outstretched, and the stem rolls back only as far as the peg" {
  var fern = blown(21)
  fern.pinch(weak_frond)
  let_out(edit fern, 50)
  expect fern.air == [5, 0, 6, 3] and fern.branch_air(weak_frond) == 9
  fern.release(weak_frond)
  let_out(edit fern, 50)
  expect fern.air == [0, 0, 0, 0]
}

test "a peg keeps air out as well as in" {
  var fern = blown(7)
  fern.pinch(weak_frond)
  blow_in(edit fern, 50)
  expect fern.air == [8, 4, 2, 0]
}

test "a peg on an empty coil still stops its parent's roll" {
  var fern = blown(5)
  fern.pinch(stiff_frond)
  let_out(edit fern, 50)
  expect fern.air == [2, 0, 0, 0]
}

test "a coil takes one peg, and only once it's uncovered" {
  var fern = blown(4)
  for id in [weak_frond, stiff_frond, stiff_frond] { fern.pinch(id) }
  expect fern.pegs == [stiff_frond]
}

test "inside a sealed branch, the stiffest spring hands its air to the weakest" {
  var fern = blown(10)
  fern.pinch(leaflet)
  blow_in(edit fern, 50)
  fern.pinch(stem)
  expect not fern.settle(stem) and fern.air == [8, 4, 6, 0]

  fern.release(leaflet)
  while fern.settle(stem) { expect fern.branch_air(stem) == 18 }
  expect fern.air == [8, 1, 6, 3]
}

test "a pinhole lets a full frond down to halfway, with all that's beyond the hole" {
  var fern = blown(21)
  fern.prick(weak_frond)
  while fern.leak(weak_frond) {}
  expect fern.air == [8, 4, 3, 0]
}

test "a pricked frond trembles at its hole under a steady breath, until it's patched" {
  var fern = blown(5)
  fern.prick(weak_frond)
  blow_in(edit fern, 50)
  for _ in 0..3 {
    expect fern.air == [8, 4, 4, 0]
    expect fern.leak(weak_frond) and fern.air == [8, 4, 3, 0]
    expect fern.blow() == weak_frond
  }

  fern.patch(weak_frond)
  blow_in(edit fern, 50)
  expect fern.air == [8, 4, 6, 3]
}

test "a peg saves a leaflet from a pinhole below it" {
  var fern = blown(21)
  fern.pinch(leaflet)
  fern.prick(weak_frond)
  while fern.leak(weak_frond) {}
  expect fern.air == [5, 0, 5, 3]
}

test "a pinhole behind a peg drains the stiffer coils, and spares the weaker ones" {
  var fern = blown(21)
  fern.pinch(stem)
  fern.prick(stiff_frond)
  while fern.leak(stiff_frond) or fern.settle(stem) {}
  expect fern.air == [8, 2, 6, 3]

  fern.prick(weak_frond)
  while fern.leak(weak_frond) or fern.settle(stem) {}
  expect fern.air == [5, 0, 3, 0]
}

// A pinched blue stem, whose lower frond is green and has these units. Its upper one is empty, and
// is right next to the roll.
fn pinched_beside_a_bud(upper: Spring, units: Int) -> Fern {
  sides: List<Sprout> = [
    Sprout { opening: 0, length: 3, spring: :green },
    Sprout { opening: 2, length: 3, spring: upper },
  ]
  var fern = Fern(Plant([Sprout { length: 6, spring: :blue, sides }]))
  blow_in(edit fern, 1 + units)
  fern.pinch(1)
  blow_in(edit fern, 2)
  fern.pinch(0)
  fern.release(1)
  expect fern.air == [3, units, 0]
  fern
}

test "a stem rolls over an empty frond to fill another that's just as weak" {
  var fern = pinched_beside_a_bud(:green, 1)
  while fern.settle(0) {}
  expect fern.air == [1, 3, 0]
}

test "a stem doesn't roll over an empty frond to fill a stiffer one" {
  var fern = pinched_beside_a_bud(:yellow, 0)
  expect not fern.settle(0)
}

test "a branch counts as pricked only if the pinhole is in it" {
  var fern = blown(21)
  fern.prick(weak_frond)
  expect [stem, stiff_frond, weak_frond, leaflet].filter(id => fern.is_pricked_within(id))
    == [stem, weak_frond]
}

// Every coil of the small plant is full, the green frond has a peg, and its leaflet has a pinhole.
fn pinched_and_pricked() -> Fern {
  var fern = blown(21)
  fern.pinch(weak_frond)
  fern.prick(leaflet)
  fern
}

test "a graft starts empty, and the tools stay on their own coils" {
  frond = Plant([Sprout { opening: 2, length: 5, spring: :violet }])
  fern = pinched_and_pricked().grafted(stem, 2, frond)
  expect fern.air == [8, 4, 0, 6, 3] and fern.pegs == [3] and fern.holes == [4]
  expect fern.plant.coils.map(coil => coil.parent else -1) == [-1, 0, 0, 0, 3]
}

test "a graft at the end of a branch joins the coil that was asked for" {
  twig = Plant([Sprout { length: 3, spring: :violet }])
  ends = [none, some(stem), some(weak_frond)].map(
    parent => blown(0).grafted(parent, 4, twig).plant.coils.map(coil => Int(coil.branch_end))
  )
  expect ends == [[4, 2, 4, 4, 5], [5, 2, 4, 4, 5], [5, 2, 5, 4, 5]]
}

test "a branch that's pruned takes its air and its pinholes, and leaves the rest" {
  var fern = pinched_and_pricked()
  fern.prick(stiff_frond)
  pruned = fern.pruned(stiff_frond)
  expect pruned.air == [8, 6, 3] and pruned.pegs == [1] and pruned.holes == [2]
  expect pruned.plant.coils.map(coil => coil.parent else -1) == [-1, 0, 1]
}

test "paint covers a frond's leaflets, but not a stem's fronds" {
  fern = blown(21).painted(stem, :yellow).painted(weak_frond, :violet)
  expect fern.plant.coils.map(coil => coil.spring) == [:yellow, :pink, :violet, :violet]
}

test "any branch that's cut off and put straight back leaves the fern as it was" (
  buds: [Bud; 8],
  breaths: u8,
  pick: Small,
  pricked: Small,
) {
  var fern = fern_of(buds)
  blow_in(edit fern, breaths % 48)
  fern.prick(pricked % fern.air.size)
  id = pick % fern.air.size
  expect fern.pruned(id).rejoined(fern.cutting(id), 1) == Rejoined { fern, left_out: LeftOut {} }
}

test "a cutting comes back empty if its bud is covered, or its stem is pinched" {
  fern = blown(21)
  cutting = fern.cutting(weak_frond)
  var rest = fern.pruned(weak_frond)
  while rest.air[stem] > 5 { _ = rest.exhale() }
  expect rest.rejoined(cutting, 0).fern.air == [5, 0, 6, 3]

  var pinched = copy rest
  pinched.pinch(stem)
  expect pinched.rejoined(cutting, 0).fern.air == [5, 0, 0, 0]
  _ = rest.exhale()
  expect rest.rejoined(cutting, 0).fern.air == [4, 0, 0, 0]
}
