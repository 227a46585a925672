// The fern that's on the stage now.
import ./breath
import ./rules/fern { Fern }
import ./rules/garden
import ./rules/play { Kit, Play }
import ./scene/motion { Motion }

pub var current = Play(Fern(garden.grow(0)), Kit { pegs: 8, pins: 4 }, 10.0)
pub var paper = Motion(@current.fern)

pub fn advance(seconds: F64) {
  @current.advance(seconds, breath.is_blowing)
  @paper.follow(@current.fern, seconds, breath.is_blowing)
}
