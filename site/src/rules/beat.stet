// Time passes in beats. In each one, a unit goes in or out at the mouthpiece, and the rest settles.
import ./fern { Fern, units_behind }

// A pinhole is narrower than the mouthpiece, so it loses a unit only once in this many beats.
pub const beats_per_leak = 6

// Plays the beat that has this number, and returns whether any air moved.
pub fn play_beat(edit fern: Fern, number: Int, is_blowing: Bool) -> Bool {
  claim has_kept_sealed_air(old fern, fern)

  var has_moved = (if is_blowing { fern.blow() } else { fern.exhale() }) is not none
  for peg in copy fern.pegs {
    invariant has_kept_sealed_air(old fern, fern)

    if fern.settle(peg) { has_moved = true }
  }

  if number % beats_per_leak != 0 { return has_moved }
  for hole in copy fern.holes {
    invariant has_kept_sealed_air(old fern, fern)

    if fern.leak(hole) { has_moved = true }
  }

  has_moved
}

// Only air has moved, and each pinched branch that has no pinhole has exactly the units that it
// had.
pub spec fn has_kept_sealed_air(before: Fern, after: Fern) -> Bool {
  identical(after.plant, before.plant)
    and after.pegs == before.pegs
    and after.holes == before.holes
    and every peg in before.pegs {
      is_pricked = any hole in before.holes { before.plant.is_within(hole, peg) }
      is_pricked or units_behind(after, peg) == units_behind(before, peg)
    }
}
