// The fern that's on the stage now.
import ./breath
import ./rules/fern { Fern }
import ./rules/garden
import ./rules/play { Kit, Outcome, Play, Tool }
import ./scene/motion { Motion }
import ./scene/pose

pub var current = Play(Fern(garden.grow(0)), Kit { pegs: 8, pins: 4 }, 10.0)
pub var paper = Motion(@current.fern)

// Whether the person has asked their device for less motion.
pub var is_calm = false

pub live tubes = pose.pose(@current.fern.plant, @paper.stances(@current.fern, @is_calm))

pub fn advance(seconds: F64) {
  @is_calm = Window.matches_media("(prefers-reduced-motion: reduce)")
  @current.advance(seconds, breath.is_blowing)
  @paper.follow(@current.fern, seconds, breath.is_blowing)
}

pub fn apply(tool: Tool, id: Int) -> Outcome { @current.apply(tool, id) }
