// The air in a plant. It moves one whole unit at a time, and only the methods here can move it.
import ./laws {
  chamber, could_open, is_beyond_hole, is_next_to_open, keeps_pinched_air, mouthpiece,
  opens_weakest_first, strength, units_behind,
}
import ./plant { Plant, Spring, renumbered }
import ./ranking { lowest }

part proofs/fern
part reshaping

pub type Fern {
  pub readonly plant: Plant,
  pub readonly air: List<Int>,
  // The coils that are pinched. A peg grips a coil's foot, and so shuts off its whole branch.
  pub readonly pegs: List<Int> = [],
  // The coils that have a pinhole. The roll covers one, just as it covers a side coil's opening.
  pub readonly holes: List<Int> = [],
}
  claim @air.size == @plant.coils.size
  claim every id, coil in @plant.coils { 0 <= @air[id] <= coil.length }
  claim every peg in @pegs { 0 <= peg < @air.size }
  claim every hole in @holes { 0 <= hole < @air.size }
  // One coil never uses up two of the kit's pegs, or two of its pins.
  claim has_no_repeats(@pegs) and has_no_repeats(@holes)
  // A side coil has no air, and no peg, unless its parent is unrolled past it.
  claim every id, coil in @plant.coils {
    if coil.parent is some(parent) and (@air[id] > 0 or @pegs.has(id)) {
      @air[parent] > coil.opening
    }
  }
  // These hold a method that's added later to rules 2 and 3 as well.
  claim every method {
    identical(@plant, old @plant) and opens_weakest_first(old self, self)
  }
  claim every method except [leak] { keeps_pinched_air(old self, self) }
  claim every method except [release] {
    every peg in old @pegs { @pegs.has(peg) }
  }

fn has_no_repeats(ids: [Int]) -> Bool {
  every later in 0..ids.size {
    every earlier in 0..later { ids[earlier] != ids[later] }
  }
}

pub fn Fern.new(take plant: Plant) -> Fern {
  claim every units in result.air { units == 0 }
  claim result.pegs.is_empty() and result.holes.is_empty()

  Fern { air: List.filled(plant.coils.size, 0), plant }
}

pub fn Fern.is_full(self, id: Int) -> Bool { @air[id] == @plant.coils[id].length }

pub fn Fern.is_uncovered(self, id: Int) -> Bool {
  coil = @plant.coils[id]
  parent = coil.parent else return true
  @air[parent] > coil.opening
}

// The units in a coil and in all that grows from it.
pub fn Fern.branch_air(self, stem: Int) -> Int {
  claim result == units_behind(self, stem)

  @air[stem..@plant.coils[stem].branch_end].sum()
}

pub fn Fern.is_pricked_within(self, stem: Int) -> Bool {
  @holes.any(hole => @plant.is_within(hole, stem))
}

// Two coils share air unless there's a peg between them.
fn Fern.share_air(self, a: Int, b: Int) -> Bool {
  require 0 <= a < @air.size and 0 <= b < @air.size
  claim result == (chamber(self, a) == chamber(self, b))

  proof pegs_divide_chambers(@plant, @pegs, a)
  proof pegs_divide_chambers(@plant, @pegs, b)
  @pegs.all(peg => @plant.is_within(a, peg) == @plant.is_within(b, peg))
}

pub fn Fern.reaches_mouth(self, id: Int) -> Bool {
  require 0 <= id < @air.size
  claim result == (chamber(self, id) == mouthpiece)

  proof pegs_divide_chambers(@plant, @pegs, id)
  @pegs.all(peg => not @plant.is_within(id, peg))
}

fn Fern.stiffness(self, id: Int) -> Int { @plant.coils[id].spring.stiffness }

pub fn Fern.has_open_hole(self, id: Int) -> Bool {
  @holes.has(id) and @air[id] > @plant.coils[id].halfway()
}

// The most air that a coil can keep. A pinhole robs all that lies beyond it, up to the next peg.
fn Fern.keeps(self, id: Int) -> Int {
  require 0 <= id < @air.size
  spec length = @plant.coils[id].length
  claim result
    == if is_beyond_hole(self, id) { 0 } else if @holes.has(id) { length / 2 } else { length }
  claim never panics except ["deep recursion"]
  claim terminates
  decreases id

  coil = @plant.coils[id]
  if coil.parent is some(parent) and not @pegs.has(id) and coil.opening >= @keeps(parent) {
    return 0
  }

  if @holes.has(id) { coil.halfway() } else { coil.length }
}

// A pricked coil takes one unit more than it can keep, which uncovers its hole. So it trembles.
fn Fern.can_open(self, id: Int) -> Bool {
  require 0 <= id < @air.size
  claim result == could_open(self, id)
  claim never panics except ["deep recursion"]
  claim terminates

  if @is_full(id) or not @is_uncovered(id) { return false }
  kept = @keeps(id)
  @air[id] < kept or (@holes.has(id) and 0 < kept and @air[id] == kept)
}

// Whether the side coil's opening would be covered if that coil rolled back by one unit.
fn Fern.would_cover(self, id: Int, side: Int) -> Bool {
  @plant.coils[side].parent == id and @plant.coils[side].opening == @air[id] - 1
}

// A roll can't pass a peg, or a side coil that's still sticking out.
fn Fern.can_close(self, id: Int) -> Bool {
  require 0 <= id < @air.size
  claim result == laws.could_close(self, id)

  @air[id] > 0 and every side in id..@plant.coils[id].branch_end {
    not @would_cover(id, side) or (@air[side] == 0 and not @pegs.has(side))
  }
}

// How hard a coil squeezes its air. The spring decides that. Fullness only tells equal springs
// apart, so that they unroll side by side.
fn Fern.pressure(self, id: Int) -> Int {
  require 0 <= id < @air.size
  claim strength(self, id) * 1000 <= result < (strength(self, id) + 1) * 1000
  claim never panics

  @stiffness(id) * 1000 + @air[id] * 999 / @plant.coils[id].length
}

fn Fern.weakest(self, is_candidate: fn(Int) -> Bool) -> Int? {
  lowest(@air.size, is_candidate, id => @pressure(id))
}

fn Fern.stiffest(self, is_candidate: fn(Int) -> Bool) -> Int? {
  lowest(@air.size, is_candidate, id => -@pressure(id))
}

// Blows in one unit, and returns the coil that took it, if any had room.
pub fn Fern.blow(edit self) -> Int? {
  claim opens_weakest_first(old self, self) and keeps_pinched_air(old self, self)
  claim @air.sum() == old @air.sum() + (if result is none { 0 } else { 1 })
  claim match result {
    some(id) => laws.changes_one_coil(old self, self, id, 1) and chamber(self, id) == mouthpiece
    none => identical(self, old self)
  }

  claim (result is none) == not laws.could_take_breath(old self)

  id = try @weakest(it => @can_open(it) and @reaches_mouth(it))
  @air[id] += 1
  id
}

// Lets one unit out of the mouthpiece, and returns the coil that gave it up, if any could.
pub fn Fern.exhale(edit self) -> Int? {
  claim opens_weakest_first(old self, self) and keeps_pinched_air(old self, self)
  claim @air.sum() == old @air.sum() - (if result is none { 0 } else { 1 })
  claim match result {
    some(id) => laws.changes_one_coil(old self, self, id, -1) and chamber(self, id) == mouthpiece
    none => identical(self, old self)
  }

  claim if result is some(id) { laws.is_next_to_close(old self, id) }
  claim (result is none) == laws.is_drained(old self, mouthpiece)

  // Nothing but a peg can leave a coil stuck open.
  claim if result is none { laws.has_snapped_back(self) }

  proof drained_ferns_have_snapped_back(self)
  id = try @stiffest(it => @can_close(it) and @reaches_mouth(it))
  @air[id] -= 1
  id
}

// Behind a peg, a stiff spring squeezes one unit into a weaker one. Returns whether any moved.
pub fn Fern.settle(edit self, peg: Int) -> Bool {
  require 0 <= peg < @air.size
  claim opens_weakest_first(old self, self) and keeps_pinched_air(old self, self)
  claim @air.sum() == old @air.sum()
  claim result or (laws.is_settled(self, chamber(self, peg)) and identical(self, old self))
  claim if result {
    any giver in 0..@air.size {
      any taker in 0..@air.size {
        chamber(self, taker) == chamber(self, peg)
          and laws.could_squeeze(old self, giver, taker)
          and laws.moves_one_unit(old self, self, giver, taker)
      }
    }
  }

  first = @weakest(it => @share_air(it, peg) and @can_open(it)) else return false
  if @squeeze_into(first) { return true }

  // Its parent can't fill a coil that's next to the roll, but may fill another that's just as weak.
  parent = @plant.coils[first].parent else return false
  if not @would_cover(parent, first) { return false }
  second = @weakest(it => @share_air(it, peg) and @can_open(it) and not @would_cover(parent, it))
    else return false
  @stiffness(second) == @stiffness(first) and @squeeze_into(second)
}

fn Fern.squeeze_into(edit self, taker: Int) -> Bool {
  proved require 0 <= taker < @air.size and is_next_to_open(self, taker)

  giver = @stiffest(it => @share_air(it, taker) and @can_close(it) and not @would_cover(it, taker))
    else return false
  if @stiffness(giver) <= @stiffness(taker) { return false }
  @air[giver] -= 1
  @air[taker] += 1
  true
}

// Lets one unit out of a pinhole, and returns whether any came. What's beyond the hole goes first.
// If a peg holds the roll off the hole, the rest of the air that it shares drains too.
pub fn Fern.leak(edit self, hole: Int) -> Bool {
  require 0 <= hole < @air.size
  claim every id in 0..@air.size { @air[id] <= old @air[id] }
  claim @air.sum() == old @air.sum() - (if result { 1 } else { 0 })
  claim result == laws.could_leak(old self, hole)
  claim result or (identical(self, old self) and laws.has_stopped_leaking(self, hole))
  claim every id in 0..@air.size {
    if @air[id] < old @air[id] { chamber(self, id) == chamber(self, hole) }
  }

  claim every peg in @pegs {
    @plant.is_within(hole, peg) or units_behind(self, peg) == units_behind(old self, peg)
  }

  // A pinhole never lets its own coil down below halfway.
  claim @air[hole] >= min(old @air[hole], laws.middle(self, hole))

  // Unless a peg holds the roll off it, it leaks until then, and takes only air beyond a pinhole.
  claim if not laws.is_propped_open(old self, hole) {
    result == laws.is_past_hole(old self, hole) and every id in 0..@air.size {
      if @air[id] < old @air[id] {
        hole <= id < @plant.coils[hole].branch_end and laws.is_lost_to_hole(old self, id)
      }
    }
  }

  if not @has_open_hole(hole) { return false }
  prove if not laws.is_propped_open(self, hole) {
    laws.could_close(self, first_to_close(self, hole))
  }

  beyond =
    @stiffest(it => @can_drain(it, hole) and @plant.is_within(it, hole) and @air[it] > @keeps(it))
  giver = (beyond else @stiffest(it => @can_drain(it, hole))) else return false
  @air[giver] -= 1
  true
}

fn Fern.can_drain(self, id: Int, hole: Int) -> Bool { @share_air(id, hole) and @can_close(id) }

// No coil but this one has joined the list or left it.
pub spec fn differs_only_at(before: [Int], after: [Int], id: Int) -> Bool {
  every other: Int { other == id or after.has(other) == before.has(other) }
}

// Puts a peg on a coil, unless it has one or is still wound inside its parent.
pub fn Fern.pinch(edit self, id: Int) {
  claim identical(self, Fern { ..old self, pegs: @pegs })
  claim differs_only_at(old @pegs, @pegs, id)
  claim @pegs.has(id) == laws.is_in_reach(old self, id)

  if @is_uncovered(id) and not @pegs.has(id) { @pegs.push(id) }
}

pub fn Fern.release(edit self, id: Int) {
  claim identical(self, Fern { ..old self, pegs: @pegs })
  claim differs_only_at(old @pegs, @pegs, id)
  claim not @pegs.has(id)

  @pegs.retain(peg => peg != id)
}

// Makes a pinhole halfway along a coil, unless it has one or is still wound inside its parent.
pub fn Fern.prick(edit self, id: Int) {
  claim identical(self, Fern { ..old self, holes: @holes })
  claim differs_only_at(old @holes, @holes, id)
  claim @holes.has(id) == (old @holes.has(id) or laws.is_in_reach(old self, id))

  if @is_uncovered(id) and not @holes.has(id) { @holes.push(id) }
}

pub fn Fern.patch(edit self, id: Int) {
  claim identical(self, Fern { ..old self, holes: @holes })
  claim differs_only_at(old @holes, @holes, id)
  claim not @holes.has(id)

  @holes.retain(hole => hole != id)
}
