// Time passes in beats. In each one, a unit goes in or out at the mouthpiece, and the rest settles.
import ./fern { Fern }
import ./laws

// A pinhole is narrower than the mouthpiece, so it loses a unit only once in this many beats.
pub const beats_per_leak = 6

// Plays the beat that has this number, and returns whether any air moved.
pub fn play_beat(edit fern: Fern, number: Int, is_blowing: Bool) -> Bool {
  claim laws.keeps_plant_and_tools(old fern, fern) and laws.keeps_sealed_air(old fern, fern)
  claim result or identical(fern, old fern)

  // A unit passes the mouthpiece whenever one can, and only a pinhole loses any more.
  spec breath = if is_blowing {
    if laws.could_take_breath(old fern) { 1 } else { 0 }
  } else {
    if laws.is_drained(old fern, laws.mouthpiece) { 0 } else { -1 }
  }

  spec leaks = if number % beats_per_leak == 0 { old fern.holes.size } else { 0 }
  claim breath - leaks <= fern.air.sum() - old fern.air.sum() <= breath

  // A beat is quiet only if there was nothing to do.
  claim result or is_blowing or laws.has_still_springs(fern)
  claim result or number % beats_per_leak != 0 or laws.has_still_holes(fern)

  var has_moved = (if is_blowing { fern.blow() } else { fern.exhale() }) is not none
  for at, peg in copy fern.pegs {
    invariant laws.keeps_plant_and_tools(old fern, fern) and laws.keeps_sealed_air(old fern, fern)
    invariant has_moved
      or every done in fern.pegs[..at] { laws.is_settled(fern, laws.chamber(fern, done)) }

    if fern.settle(peg) { has_moved = true }
  }

  if number % beats_per_leak != 0 { return has_moved }
  for at, hole in copy fern.holes {
    invariant has_moved or every done in fern.holes[..at] { laws.has_stopped_leaking(fern, done) }

    if fern.leak(hole) { has_moved = true }
  }

  has_moved
}
