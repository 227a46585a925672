// The terms in which the claims state the rules. None of this runs.
//
// They're written from the brief, and follow each coil's parent. They call none of the code that
// they judge, and have to stay apart from it however alike the two look, or one slip would change
// both.
import ./fern { Fern }
import ./plant { Plant }

// The chamber of all the coils that no peg shuts off.
pub const mouthpiece = -1

// Whether the coil is that stem, or grows from it at any depth.
pub spec fn grows_from(plant: Plant, id: Int, stem: Int) -> Bool {
  require 0 <= id < plant.coils.size
  decreases id

  id == stem or (plant.coils[id].parent is some(parent) and grows_from(plant, parent, stem))
}

// So a sum over a branch's range counts just the coils that grow from its stem.
pub proof fn branches_are_ranges(plant: Plant, id: Int, stem: Int) {
  require 0 <= id < plant.coils.size and 0 <= stem < plant.coils.size
  decreases id

  claim grows_from(plant, id, stem) == (stem <= id < plant.coils[stem].branch_end)

  if plant.coils[id].parent is some(parent) { branches_are_ranges(plant, parent, stem) }
}

// Coils share air if they're in the same chamber, which is known by the nearest peg below them.
pub spec fn chamber(fern: Fern, id: Int) -> Int { nearest_peg(fern.plant, fern.pegs, id) }

pub spec fn nearest_peg(plant: Plant, pegs: [Int], id: Int) -> Int {
  require 0 <= id < plant.coils.size
  decreases id

  if pegs.has(id) { return id }
  parent = plant.coils[id].parent else return mouthpiece
  nearest_peg(plant, pegs, parent)
}

// Whether air would have to pass a pinhole in its chamber to get to this coil.
pub spec fn is_beyond_hole(fern: Fern, id: Int) -> Bool {
  require 0 <= id < fern.air.size
  decreases id

  coil = fern.plant.coils[id]
  parent = coil.parent else return false
  if fern.pegs.has(id) { return false }
  (fern.holes.has(parent) and coil.opening >= middle(fern, parent)) or is_beyond_hole(fern, parent)
}

pub spec fn middle(fern: Fern, id: Int) -> Int { fern.plant.coils[id].length / 2 }

// Whether the coil has a pinhole, and has unrolled past it.
pub spec fn is_past_hole(fern: Fern, id: Int) -> Bool {
  fern.holes.has(id) and fern.air[id] > middle(fern, id)
}

// Whether the last unit in this coil lies beyond a pinhole.
pub spec fn is_lost_to_hole(fern: Fern, id: Int) -> Bool {
  is_past_hole(fern, id) or is_beyond_hole(fern, id)
}

// Whether its parent has unrolled past it.
pub spec fn is_in_reach(fern: Fern, id: Int) -> Bool {
  coil = fern.plant.coils[id]
  parent = coil.parent else return true
  coil.opening < fern.air[parent]
}

pub spec fn has_room(fern: Fern, id: Int) -> Bool {
  is_in_reach(fern, id) and fern.air[id] < fern.plant.coils[id].length
}

pub spec fn could_open(fern: Fern, id: Int) -> Bool {
  has_room(fern, id) and not is_past_hole(fern, id) and not is_beyond_hole(fern, id)
}

// The colors are in the order that the help sheet gives.
pub spec fn strength(fern: Fern, id: Int) -> Int {
  match fern.plant.coils[id].spring {
    :yellow => 1
    :green => 2
    :blue => 3
    :violet => 4
    :pink => 5
  }
}

// It could open, and no weaker coil that shares its air could.
pub spec fn is_next_to_open(fern: Fern, id: Int) -> Bool {
  could_open(fern, id) and every other in 0..fern.air.size {
    if chamber(fern, other) == chamber(fern, id) and could_open(fern, other) {
      strength(fern, id) <= strength(fern, other)
    }
  }
}

pub spec fn could_take_breath(fern: Fern) -> Bool {
  any id in 0..fern.air.size { chamber(fern, id) == mouthpiece and could_open(fern, id) }
}

// Rule 2: a coil gains air only in its turn.
pub spec fn opens_weakest_first(before: Fern, after: Fern) -> Bool {
  every id in 0..before.air.size {
    if after.air[id] > before.air[id] { is_next_to_open(before, id) }
  }
}

// A pinhole never keeps a coil shut unless it's in that coil, or in one that it grows from.
pub proof fn far_pinholes_stop_nothing(fern: Fern, id: Int) {
  require 0 <= id < fern.air.size
  require every hole in fern.holes { not grows_from(fern.plant, id, hole) }
  decreases id

  claim not is_beyond_hole(fern, id)
  claim could_open(fern, id) == has_room(fern, id)

  if fern.plant.coils[id].parent is some(parent) { far_pinholes_stop_nothing(fern, parent) }
}

// Whether it has air, and has no peg or open side coil in the last unit that it unrolled.
pub spec fn could_close(fern: Fern, id: Int) -> Bool {
  fern.air[id] > 0 and every side in 0..fern.air.size {
    if is_next_to_roll(fern, side, id) { fern.air[side] == 0 and not fern.pegs.has(side) }
  }
}

// Whether the side coil grows from the last unit that the stem unrolled.
pub spec fn is_next_to_roll(fern: Fern, side: Int, stem: Int) -> Bool {
  fern.plant.coils[side].parent == stem and fern.plant.coils[side].opening + 1 == fern.air[stem]
}

// It could close, and no stiffer coil that shares its air could.
pub spec fn is_next_to_close(fern: Fern, id: Int) -> Bool {
  could_close(fern, id) and every other in 0..fern.air.size {
    if chamber(fern, other) == chamber(fern, id) and could_close(fern, other) {
      strength(fern, id) >= strength(fern, other)
    }
  }
}

// No coil in the chamber could close any further.
pub spec fn is_drained(fern: Fern, which: Int) -> Bool {
  every id in 0..fern.air.size { not (chamber(fern, id) == which and could_close(fern, id)) }
}

// A coil can't squeeze a unit into a side coil that it would cover by doing so.
pub spec fn could_squeeze(fern: Fern, giver: Int, taker: Int) -> Bool {
  chamber(fern, giver) == chamber(fern, taker)
    and strength(fern, giver) > strength(fern, taker)
    and could_close(fern, giver)
    and is_next_to_open(fern, taker)
    and not is_next_to_roll(fern, taker, giver)
}

pub spec fn is_settled(fern: Fern, which: Int) -> Bool {
  every giver in 0..fern.air.size {
    every taker in 0..fern.air.size {
      not (chamber(fern, taker) == which and could_squeeze(fern, giver, taker))
    }
  }
}

pub spec fn could_leak(fern: Fern, hole: Int) -> Bool {
  is_past_hole(fern, hole) and not is_drained(fern, chamber(fern, hole))
}

// Whether the coil's roll has come right up to a side branch that has a peg in it.
pub spec fn is_propped_open(fern: Fern, id: Int) -> Bool {
  any side in 0..fern.air.size {
    is_next_to_roll(fern, side, id) and has_peg_within(fern, side)
  }
}

pub spec fn has_peg_within(fern: Fern, stem: Int) -> Bool {
  any peg in fern.pegs { stem <= peg < fern.plant.coils[stem].branch_end }
}

// The units in a coil and in all that grows from it.
pub spec fn units_behind(fern: Fern, peg: Int) -> Int {
  fern.air[peg..fern.plant.coils[peg].branch_end].sum()
}

// A branch is pinched if it has a peg at its foot. It's sealed only if it also has no pinhole.
pub spec fn is_sealed(fern: Fern, id: Int) -> Bool {
  fern.pegs.has(id) and not any hole in fern.holes { id <= hole < fern.plant.coils[id].branch_end }
}

// Rule 3: each branch that was sealed has exactly the units that it had.
pub spec fn keeps_sealed_air(before: Fern, after: Fern) -> Bool {
  every peg in before.pegs {
    if is_sealed(before, peg) { units_behind(after, peg) == units_behind(before, peg) }
  }
}

// So does each that was pinched, even with a pinhole. Only a leak falls short of this.
pub spec fn keeps_pinched_air(before: Fern, after: Fern) -> Bool {
  every peg in before.pegs { units_behind(after, peg) == units_behind(before, peg) }
}

pub spec fn keeps_plant_and_tools(before: Fern, after: Fern) -> Bool {
  identical(after.plant, before.plant) and after.pegs == before.pegs and after.holes == before.holes
}

// Whether the branch can't be taken off: it has a peg in it, holds air behind one, or is the last
// stem.
pub spec fn must_stay(fern: Fern, id: Int) -> Bool {
  coils = fern.plant.coils
  holds_pinched_air = chamber(fern, id) != mouthpiece and units_behind(fern, id) > 0
  is_last_stem = coils[id].parent is none and coils.count(coil => coil.parent is none) == 1
  has_peg_within(fern, id) or holds_pinched_air or is_last_stem
}

// Each coil that isn't pinched off is curled right up, or as far as a peg lets it.
pub spec fn has_snapped_back(fern: Fern) -> Bool {
  every id in 0..fern.air.size {
    if chamber(fern, id) == mouthpiece { fern.air[id] == 0 or is_propped_open(fern, id) }
  }
}

// With nobody blowing, no unit could go out of the mouthpiece, or move behind a peg.
pub spec fn has_still_springs(fern: Fern) -> Bool {
  is_drained(fern, mouthpiece)
    and has_snapped_back(fern)
    and every peg in fern.pegs { is_settled(fern, chamber(fern, peg)) }
}

// No pinhole could leak, and no pricked coil is past halfway unless a peg props it open.
pub spec fn has_still_holes(fern: Fern) -> Bool {
  every hole in fern.holes { has_stopped_leaking(fern, hole) }
}

pub spec fn has_stopped_leaking(fern: Fern, hole: Int) -> Bool {
  not could_leak(fern, hole) and (not is_past_hole(fern, hole) or is_propped_open(fern, hole))
}

// That coil has gained this many units, and no other's air has changed.
pub spec fn changes_one_coil(before: Fern, after: Fern, id: Int, units: Int) -> Bool {
  0 <= id < before.air.size and every other in 0..before.air.size {
    after.air[other] == before.air[other] + (if other == id { units } else { 0 })
  }
}

pub spec fn moves_one_unit(before: Fern, after: Fern, giver: Int, taker: Int) -> Bool {
  every id in 0..before.air.size {
    after.air[id] - before.air[id] == (if id == giver { -1 } else if id == taker { 1 } else { 0 })
  }
}
