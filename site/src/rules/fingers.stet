// The fingers that are down, and which of them are tapping. Places are in pixels of the window.

const longest_slip = 16.0

// A finger is `beside_a_stray` once it has been down along with one that has strayed, as the still
// finger of a spread is.
type Conduct = tapping | strayed | beside_a_stray

data Finger { landed_x: F64, landed_y: F64, conduct: Conduct }

pub type Fingers { down: Map<Int, Finger> = Map() }
  // No finger is tapping while one that has strayed is down.
  claim every _, one in @down {
    every _, other in @down { not (one.conduct == :strayed and other.conduct == :tapping) }
  }

pub fn Fingers.new() -> Fingers { Fingers {} }

pub fn Fingers.is_tapping(self, id: Int) -> Bool { @down.get(id)?.conduct == :tapping }

pub fn Fingers.land(edit self, id: Int, x: F64, y: F64) {
  has_stray = @down.any((_, finger) => finger.conduct == :strayed)
  conduct: Conduct = if has_stray { :beside_a_stray } else { :tapping }
  @down[id] = Finger { landed_x: x, landed_y: y, conduct }
}

pub fn Fingers.slide(edit self, id: Int, x: F64, y: F64) {
  moved = copy @down.get(id) else return
  if (x - moved.landed_x).hypot(y - moved.landed_y) <= longest_slip { return }
  for _, edit finger in @down {
    if finger.conduct == :tapping { finger.conduct = :beside_a_stray }
  }

  @down[id].conduct = :strayed
}

pub fn Fingers.lift(edit self, id: Int) { _ = @down.swap_remove(id) }
