// The fern that's on the stage now.
import ./breath
import ./rules/building { Rebuilt, play_with }
import ./rules/fern { Fern, LeftOut }
import ./rules/garden
import ./rules/history { History }
import ./rules/play { Outcome, Play, Tool }
import ./rules/shape { Site }
import ./rules/toots { Toots }
import ./scene/motion { Motion }
import ./scene/outline { BudMark, Outline }
import ./scene/pose { Tube }
import ./sound

pub var current = garden.welcome()
pub var paper = Motion(@current.fern)
var toots = Toots(@current.fern)

// Where the tubes would lie if the fern were full.
pub var open_tubes = pose.open_pose(@current.fern.plant)

// Only a child's own fern has one.
var outline: Outline? = none

// Whether the fern is one of her own, which she can build on and which is saved.
pub live is_her_own = @outline is not none

// The stems and buds that she can choose.
pub live sites: List<Site> = @outline?.sites() else []

// The most that has to be in view, which for her own fern includes all that she could grow.
pub live fullest_tubes: List<Tube> = @outline?.fullest else @open_tubes

// What she has built since she opened it.
pub var history = History()

// Whether the person has asked their device for less motion.
pub var is_calm = false

live stances = @paper.stances(@current.fern, @is_calm)
pub live tubes = pose.pose(@current.fern.plant, @stances)

// Her outline and its buds, which sway with the fern.
pub live outline_tubes = pose.swaying_open_pose(@current.fern.plant, @stances)
pub live buds: List<BudMark> = @outline?.buds_on(@current.fern.plant, @outline_tubes) else []

// Begins a fern from the garden, or a trick.
pub fn begin(take next: Play) {
  @paper = Motion(next.fern)
  @outline = none
  lay_out(next)
}

pub fn begin_her_own(take fern: Fern) {
  @paper = Motion(fern)
  lay_out_her_own(fern)
}

pub fn rebuild(rebuilt: Rebuilt) {
  @history.record(@current.fern, rebuilt)
  reshape(rebuilt.fern, rebuilt.at)
}

// Fails if a peg is in the way.
pub fn undo() -> LeftOut {
  undone = @history.undo(@current.fern)
  reshape(undone.fern, undone.at)
  undone.left_out
}

pub fn forget_steps() { @history = History() }

// Only the air is different, so the paper goes on moving as it was.
pub fn replace_air(take fern: Fern) { lay_out_her_own(fern) }

fn reshape(fern: Fern, at: Size) {
  @paper.refit(fern, at)
  lay_out_her_own(fern)
}

fn lay_out_her_own(take fern: Fern) {
  @outline = Outline(fern.plant)
  lay_out(play_with(fern))
}

fn lay_out(take next: Play) {
  @open_tubes = pose.open_pose(next.fern.plant)
  @toots = Toots(next.fern)
  @current = next
}

pub fn advance(seconds: F64) {
  @is_calm = Window.matches_media("(prefers-reduced-motion: reduce)")
  @current.advance(seconds, breath.is_blowing)
  @paper.follow(@current.fern, seconds, breath.is_blowing)
  for spring in @toots.listen(@current.fern) { sound.play(spring) }
}

pub fn apply(tool: Tool, id: Int) -> Outcome { @current.apply(tool, id) }
