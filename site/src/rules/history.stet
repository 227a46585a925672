// The steps that a child can take back, and how each is undone.
import ./building { Rebuilt }
import ./fern { Cutting, Fern, LeftOut, has_only_gained, has_only_lost, is_undisturbed }
import ./laws
import ./plant { Spring }

const most_steps = 20

// Steps are undone newest first, so the plant then has the numbers that it had just after the step.
pub type Step = grow(at: Size) | paint(at: Size, was: Spring) | snip(Cutting)

// It's none for painting something the color that it has.
fn step_of(before: Fern, rebuilt: Rebuilt) -> Step? {
  Rebuilt { fern, craft, at } = rebuilt
  match craft {
    :grow => :grow(at)
    :paint => {
      was = before.plant.coils[at].spring
      if fern.plant.coils[at].spring == was { none } else { :paint(at, was) }
    }
    :snip => :snip(before.cutting(at))
  }
}

// A fern after an Undo, and the number of the first coil that was changed. Only what she snipped
// can have anything left out.
pub data Undone { fern: Fern, at: Size, left_out: LeftOut = LeftOut {} }

// What she grew goes as if it were snipped, so it's refused while a peg is keeping it or its air.
fn take_back(fern: Fern, step: Step) -> Undone {
  match step {
    :grow(at) => Undone { fern: building.snip(fern, at).fern, at }
    :paint(at, was) => Undone { fern: building.paint(fern, at, was).fern, at }
    :snip(cutting) => {
      back = fern.rejoined(cutting, building.kit.pins - fern.holes.size)
      Undone { fern: back.fern, at: cutting.at, left_out: back.left_out }
    }
  }
}

// The step's own part is as it was, so far as the rules allow, and no other coil has changed.
spec fn has_only_undone(before: Fern, after: Fern, step: Step) -> Bool {
  match step {
    :grow(at) => has_only_lost(before, after, at)
    :paint(at, was) => after.air.size == before.air.size and every id, coil in before.plant.coils {
      is_part =
        id == at or (before.plant.coils[at].parent is not none and before.plant.is_within(id, at))
      is_undisturbed(before, id, after, id)
        and after.plant.coils[id].spring == if is_part { was } else { coil.spring }
    }
    :snip(cutting) => {
      Cutting { at, branch, .. } = cutting
      is_behind_peg = laws.chamber(after, at) != laws.mouthpiece
      may_have_air = laws.is_in_reach(after, at) and not is_behind_peg
      pins_back = if is_behind_peg { 0 } else { branch.holes.size }
      has_only_gained(before, after, at)
        and after.holes.size == min(before.holes.size + pins_back, 4)
        and every id, units in branch.air {
          after.air[at + id] == if may_have_air { units } else { 0 }
        }
    }
  }
}

// The newest step is last.
pub type History { pub readonly steps: List<Step> = [] }
  claim @steps.size <= 20

pub fn History.new() -> History { History {} }

pub fn History.record(edit self, before: Fern, rebuilt: Rebuilt) {
  claim match step_of(before, rebuilt) {
    some(step) =>
      identical(@steps, (old @steps)[(if old @steps.size == 20 { 1 } else { 0 })..] + [step])
    none => identical(self, old self)
  }

  step = step_of(before, rebuilt) else return
  if @steps.size == most_steps { _ = @steps.remove(0) }
  @steps.push(step)
}

// Takes back the newest step. One that's refused stays, to be tried again.
pub fn History.undo(edit self, fern: Fern) -> Undone {
  require not @steps.is_empty() and fern.holes.size <= building.kit.pins
  spec step = (old @steps)[old @steps.size - 1]
  claim identical(@steps, (old @steps)[..old @steps.size - (if fails { 0 } else { 1 })])
  claim if succeeds {
    has_only_undone(fern, result.fern, step) and result.fern.holes.size <= 4
  }

  claim fails == (step is :grow(at) and laws.must_stay(fern, at))

  undone = take_back(fern, @steps[@steps.size - 1])
  _ = @steps.pop()
  undone
}
