// Tricks are small puzzles. Each asks for a pose that the fern has to hold with nobody blowing.
import ./fern { Fern }
import ./garden { plain_frond }
import ./laws
import ./plant { Form, Plant, Spring, Sprout }
import ./play { Kit, Play }

pub table Trick | title: Str         | stem: Spring | pegs: Size | pins: Size {
  hold          | "Hold it there"    | :blue        | 1          | 0
  weakest       | "Weakest first"    | :yellow      | 1          | 0
  tremble       | "All of a tremble" | :violet      | 2          | 1
  doorstop      | "The doorstop"     | :green       | 2          | 0
  handover      | "Out of breath"    | :yellow      | 4          | 0
  drain         | "Down the drain"   | :yellow      | 1          | 1
  finale        | "The party piece"  | :green       | 3          | 1
}

pub table riddle_of(trick: Trick) -> Str {
  :hold     => "Leave one frond touching its star, and the other two asleep. It only counts once you've stopped blowing."
  :weakest  => "Two stars, two sleepers, and only one peg. The blue fronds can do as they please."
  :tremble  => "One star is at a frond's tip, but the other is only halfway along."
  :doorstop => "The sleeper has the weakest spring of all, so it's always the first to wake."
  :handover => "There's no blowing this time. The air that's sealed in the fern is all that you get."
  :drain    => "One peg and one pin have to put five fronds in their places."
  :finale   => "Five stars and one light sleeper. You'll need everything that you've learned."
}

pub table hint_of(trick: Trick) -> Str {
  :hold     => "Blow until the frond is open, put the peg on it, and then stop blowing."
  :weakest  => "A peg on the main stem holds everything. Put it on while the blue fronds are opening."
  :tremble  => "Pinch both fronds while they're open, and then prick the green one."
  :doorstop => "Pinch a high frond and stop blowing. The stem can't roll past that peg, so the sleeper stays within reach."
  :handover => "The stiffest spring gives up its air first, unless it has a peg of its own."
  :drain    => "Seal the whole fern when it's full. Stiffer springs will push their air out through a hole in a weaker one."
  :finale   => "Pinch the open blue frond, prick it, and stop blowing. Its peg holds the stem open, so you can reach the sleeper and pinch it once it's empty. The blue frond stays halfway even after it's patched, and your last peg is for the stem."
}

pub type Wish = open | halfway | asleep | free

// A trick's fronds, from the foot of the stem to its tip.
table fronds_of(trick: Trick) -> List<(Spring, Wish)> {
  :hold     => [(:green, :asleep), (:green, :open), (:green, :asleep)]
  :weakest  => [(:pink, :asleep), (:green, :open), (:blue, :free), (:violet, :asleep), (:green, :open), (:blue, :free)]
  :tremble  => [(:blue, :open), (:green, :halfway), (:yellow, :asleep)]
  :doorstop => [(:yellow, :asleep), (:blue, :open), (:violet, :open), (:pink, :open)]
  :handover => [(:yellow, :asleep), (:pink, :open), (:green, :open), (:violet, :asleep)]
  :drain    => [(:pink, :asleep), (:green, :open), (:blue, :halfway), (:violet, :asleep), (:green, :open)]
  :finale   => [(:yellow, :asleep), (:violet, :open), (:blue, :halfway), (:pink, :halfway), (:green, :open), (:violet, :open)]
}

pub fn Trick.has_breath(self) -> Bool { self != :handover }

// The next trick that isn't done, going round to any that were skipped.
pub fn Trick.next(self, done: [Trick]) -> Trick {
  left = Trick.all.filter(trick => not done.has(trick))
  left.first_where(trick => Int(trick) > Int(self)) else (left.first() else self)
}

fn Trick.plant(self) -> Plant {
  var sides = List<Sprout>()
  for i, (spring, _) in fronds_of(self) {
    side = if i % 2 == 0 { -1.0 } else { 1.0 }
    sides.push(Sprout { ..plain_frond(spring, side, F64(i) / 5.0), opening: 2 + 5 * i })
  }

  form = Form { lean: -0.08, bend: 0.25, stalk: 13.0, width: 2.0 }
  Plant([Sprout { length: 5 * sides.size + 5, spring: @stem, form, sides }])
}

pub fn Trick.start(self) -> Play {
  var fern = Fern(@plant())
  if not @has_breath() { fill_stiff_fronds(edit fern) }
  Play(fern, Kit { pegs: @pegs, pins: @pins }, 1.5 * F64(fronds_of(self).size))
}

// Leaves the weak fronds pinched shut, and the rest full behind a peg on the stem.
fn fill_stiff_fronds(edit fern: Fern) {
  weak = fern.plant.sides_of(0).filter(id => fern.plant.coils[id].spring is :yellow | :green)
  while fern.blow() is not none {
    for id in weak { fern.pinch(id) }
  }

  fern.pinch(0)
}

pub data Goal { coil: Int, wish: Wish, is_met: Bool }

// A frond that trembles at its pinhole is halfway on either side of it.
spec fn grants(fern: Fern, id: Int, wish: Wish) -> Bool {
  0 <= id < fern.air.size and match wish {
    :open => fern.air[id] == fern.plant.coils[id].length
    :halfway => laws.middle(fern, id) <= fern.air[id] <= laws.middle(fern, id) + 1
    :asleep => fern.air[id] == 0
    :free => true
  }
}

// How each frond that matters is doing, in a fern that this trick started.
pub fn Trick.goals(self, fern: Fern) -> List<Goal> {
  claim every goal in result { goal.is_met == grants(fern, goal.coil, goal.wish) }
  claim result.size == fronds_of(self).count(frond => frond.1 != :free)

  // Each wish that the trick makes is judged, and on its own frond.
  claim every i, frond in fronds_of(self) {
    frond.1 == :free or any goal in result {
      goal.coil == fern.plant.sides_of(0)[i] and goal.wish == frond.1
    }
  }

  ids = fern.plant.sides_of(0)
  var goals = List<Goal>()
  for i, (_, wish) in fronds_of(self) {
    coil = ids[i]
    is_met = match wish {
      :open => fern.is_full(coil)
      :halfway => fern.air[coil] - fern.plant.coils[coil].halfway() is 0..=1
      :asleep => fern.air[coil] == 0
      :free => continue
    }

    goals.push(Goal { coil, wish, is_met })
  }

  goals
}

pub fn Trick.is_done(self, play: Play) -> Bool {
  // A pose that the fern is only passing through never counts.
  claim if result {
    laws.has_still_springs(play.fern) and laws.has_still_holes(play.fern)
  }

  claim result
    == (play.is_at_rest()
      and every goal in @goals(play.fern) { grants(play.fern, goal.coil, goal.wish) })

  play.is_at_rest() and @goals(play.fern).all(goal => goal.is_met)
}

// Whether too much air has gone for the trick to be won. Only the one with no breath can be lost.
pub fn Trick.is_lost(self, fern: Fern) -> Bool {
  if @has_breath() { return false }
  [_, pink, green, violet] = fern.plant.sides_of(0) else panic("that's another trick's fern")

  // No spring is stiff enough to refill the pink frond. The green one can be filled from the
  // violet, but only after the stem, which is weaker.
  to_share = fern.air[0] + fern.branch_air(green) + fern.branch_air(violet)
  needed = fern.plant.coils[0].length + fern.plant.branch_capacity(green)
  not fern.is_full(pink) or (not fern.is_full(green) and to_share < needed)
}
