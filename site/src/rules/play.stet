// A fern that's being played with, in real time.
import ./beat { play_beat }
import ./fern { Fern }

// The springs push air out this much faster than a child blows it in.
const snap_speed = 2.4

pub type Play {
  pub readonly fern: Fern,
  // The units of air in one second of blowing.
  pace: F64,
  beats_played: Int = 0,
  // The part of a beat that's left over from the last frame.
  beats_due: F64 = 0.0,
}

pub fn Play.new(take fern: Fern, seconds_to_fill: F64) -> Play {
  Play { pace: F64(fern.plant.capacity()) / seconds_to_fill, fern }
}

pub fn Play.advance(edit self, seconds: F64, is_blowing: Bool) {
  @beats_due += seconds * @pace * (if is_blowing { 1.0 } else { snap_speed })
  while @beats_due >= 1.0 {
    _ = play_beat(edit @fern, @beats_played, is_blowing)
    @beats_played += 1
    @beats_due -= 1.0
  }
}
