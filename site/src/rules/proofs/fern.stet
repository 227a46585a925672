// Lemmas that tie the fern's quick tests on ranges of numbers to the laws, which follow parents.
part of fern

proof fn pegs_divide_chambers(plant: Plant, pegs: [Int], id: Int) {
  require 0 <= id < plant.coils.size
  require every peg in pegs { 0 <= peg < plant.coils.size }
  decreases id

  spec nearest = laws.nearest_peg(plant, pegs, id)
  claim nearest == mouthpiece or (pegs.has(nearest) and plant.is_within(id, nearest))
  claim every peg in pegs { plant.is_within(id, peg) == plant.is_within(nearest, peg) }

  if plant.coils[id].parent is some(parent) { pegs_divide_chambers(plant, pegs, parent) }
}

proof fn branches_nest(plant: Plant, stem: Int, side: Int, id: Int) {
  require 0 <= stem <= side <= id < plant.coils.size
  require plant.is_within(side, stem) and plant.is_within(id, side)
  decreases id

  claim plant.is_within(id, stem)

  if id != side and plant.coils[id].parent is some(parent) {
    branches_nest(plant, stem, side, parent)
  }
}

proof fn props_are_within(fern: Fern, id: Int) {
  require 0 <= id < fern.air.size and not laws.has_peg_within(fern, id)

  claim not laws.is_propped_open(fern, id)

  prove every side, coil in fern.plant.coils {
    if coil.parent == id {
      id < side and coil.branch_end <= fern.plant.coils[id].branch_end
    }
  } by {
    branches_nest(fern.plant, id, side, coil.branch_end - 1)
  }
}

// Follows the side coils that are in the way of a roll, out to one that's free to close.
spec fn first_to_close(fern: Fern, id: Int) -> Int {
  require 0 <= id < fern.air.size and fern.air[id] > 0 and not laws.is_propped_open(fern, id)
  decreases fern.air.size - id

  claim id <= result < fern.plant.coils[id].branch_end
  claim laws.could_close(fern, result) and chamber(fern, result) == chamber(fern, id)
  claim if laws.is_lost_to_hole(fern, id) { laws.is_lost_to_hole(fern, result) }

  in_the_way = range_list(0, fern.air.size)
    .first_where(side => laws.is_next_to_roll(fern, side, id) and fern.air[side] > 0)
  next = in_the_way else return id
  proof branches_nest(fern.plant, id, next, fern.plant.coils[next].branch_end - 1)
  proof props_are_within(fern, next)
  first_to_close(fern, next)
}

proof fn drained_ferns_have_snapped_back(fern: Fern) {
  claim if laws.is_drained(fern, mouthpiece) { laws.has_snapped_back(fern) }

  prove every id in 0..fern.air.size {
    if fern.air[id] > 0 and not laws.is_propped_open(fern, id) {
      not laws.is_drained(fern, chamber(fern, id))
    }
  } by {
    prove laws.could_close(fern, first_to_close(fern, id))
  }
}

proof fn zeros_add_nothing(air: [Int], at: Int, added: Int, from: Int, to: Int, new_to: Int) {
  require 0 <= at <= air.size and added >= 0 and 0 <= from < to <= air.size
  require (to <= at and new_to == to) or (to >= at and new_to == to + added)

  spec grown = air[..at] + List.filled(added, 0) + air[at..]
  claim grown[(if from < at { from } else { from + added })..new_to].sum() == air[from..to].sum()
}

proof fn cuts_take_their_own_air(air: [Int], start: Int, end: Int, from: Int, to: Int) {
  require 0 <= start < end <= air.size and 0 <= from < to <= air.size
  require to <= start or end <= from or (from < start and end <= to)

  spec rest = air[..start] + air[end..]
  spec cut = end - start
  claim if to <= start {
    rest[from..to].sum() == air[from..to].sum()
  } else if end <= from {
    rest[from - cut..to - cut].sum() == air[from..to].sum()
  } else {
    rest[from..to - cut].sum() == air[from..to].sum() - air[start..end].sum()
  }
}
