// The fern that's on the stage now.
import ./breath
import ./rules/building { Rebuilt, play_with }
import ./rules/garden
import ./rules/history { History }
import ./rules/play { Outcome, Play, Tool }
import ./rules/toots { Toots }
import ./scene/motion { Motion }
import ./scene/outline { BudMark, Outline }
import ./scene/pose
import ./sound
import ./rules/fern { Fern }

pub var current = garden.welcome()
pub var paper = Motion(@current.fern)
var toots = Toots(@current.fern)

// Where the tubes would lie if the fern were full.
pub var open_tubes = pose.open_pose(@current.fern.plant)

// Only a child's own fern has one.
pub var outline: Outline? = none

// What she has built since she opened it.
pub var history = History()

// Whether the person has asked their device for less motion.
pub var is_calm = false

live stances = @paper.stances(@current.fern, @is_calm)
pub live tubes = pose.pose(@current.fern.plant, @stances)

// Her outline and its buds, which sway with the fern.
pub live outline_tubes = pose.swaying_open_pose(@current.fern.plant, @stances)
pub live buds: List<BudMark> = @outline?.buds_on(@current.fern.plant, @outline_tubes) else []

pub fn begin(take next: Play, is_her_own: Bool) {
  @paper = Motion(next.fern)
  lay_out(next, is_her_own)
}

pub fn rebuild(rebuilt: Rebuilt) {
  @history.record(@current.fern, rebuilt)
  reshape(rebuilt)
}

// Fails if a peg is in the way.
pub fn undo() { reshape(@history.undo(@current.fern)) }

pub fn forget_steps() { @history = History() }

// Only the air is different, so the paper goes on moving as it was.
pub fn replace_air(take fern: Fern) { lay_out(play_with(fern), true) }

fn reshape(rebuilt: Rebuilt) {
  @paper.refit(rebuilt.fern, rebuilt.at)
  lay_out(play_with(rebuilt.fern), true)
}

fn lay_out(take next: Play, is_her_own: Bool) {
  @open_tubes = pose.open_pose(next.fern.plant)
  @outline = if is_her_own { Outline(next.fern.plant) } else { none }
  @toots = Toots(next.fern)
  @current = next
}

pub fn advance(seconds: F64) {
  @is_calm = Window.matches_media("(prefers-reduced-motion: reduce)")
  @current.advance(seconds, breath.is_blowing)
  @paper.follow(@current.fern, seconds, breath.is_blowing)
  for spring in @toots.listen(@current.fern) { sound.play(spring) }
}

pub fn apply(tool: Tool, id: Int) -> Outcome { @current.apply(tool, id) }
