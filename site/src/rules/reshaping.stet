// Carries a fern's air, pegs and pinholes over to a plant of another shape. Each result is a Fern,
// so it's held to all of that type's claims.
part of fern

// The coil that was `was` and is now `now` has the air, the peg and the pinhole that it had. If
// it's pinched, its branch has the same count, and no way to lose it that it didn't have.
pub spec fn is_undisturbed(before: Fern, was: Int, after: Fern, now: Int) -> Bool {
  0 <= now < after.air.size
    and after.air[now] == before.air[was]
    and after.plant.coils[now].length == before.plant.coils[was].length
    and after.pegs.has(now) == before.pegs.has(was)
    and after.holes.has(now) == before.holes.has(was)
    and if before.pegs.has(was) { units_behind(after, now) == units_behind(before, was) }
    and if laws.is_sealed(before, was) { laws.is_sealed(after, now) }
}

// It has gained coils from `at` on, with no peg in them, and no other coil has changed.
pub spec fn has_only_gained(before: Fern, after: Fern, at: Int) -> Bool {
  added = after.air.size - before.air.size
  0 <= at <= before.air.size
    and added >= 0
    and after.pegs.size == before.pegs.size
    and every id, coil in before.plant.coils {
      now = if id < at { id } else { id + added }
      is_undisturbed(before, id, after, now) and after.plant.coils[now].spring == coil.spring
    }
}

// The coils that it has gained are empty, and have no pin in them either.
pub spec fn has_only_grown(before: Fern, after: Fern, at: Int) -> Bool {
  has_only_gained(before, after, at)
    and after.holes.size == before.holes.size
    and every id in at..at + after.air.size - before.air.size { after.air[id] == 0 }
}

// It has lost that branch, with its air and its pins, and nothing else has changed.
pub spec fn has_only_lost(before: Fern, after: Fern, branch: Int) -> Bool {
  end = before.plant.coils[branch].branch_end
  after.air.size == before.air.size - (end - branch)
    and after.pegs.size == before.pegs.size
    and after.holes.size == before.holes.count(hole => hole < branch or end <= hole)
    and every id, coil in before.plant.coils {
      now = if id < branch { id } else { id - (end - branch) }
      branch <= id < end
        or (is_undisturbed(before, id, after, now) and after.plant.coils[now].spring == coil.spring)
    }
}

pub fn Fern.grafted(self, parent: Size?, at: Size, branch: Plant) -> Fern {
  require at <= @air.size
  claim has_only_grown(self, result, at)

  added = branch.coils.size
  grown = Fern {
    plant: @plant.grafted(parent, at, branch),
    air: @air[..at] + List.filled(added, 0) + @air[at..],
    pegs: @pegs.map(id => renumbered(id, at, added)),
    holes: @holes.map(id => renumbered(id, at, added)),
  }

  prove every peg in @pegs {
    units_behind(grown, renumbered(peg, at, added)) == units_behind(self, peg)
  } by {
    spec end = grown.plant.coils[renumbered(peg, at, added)].branch_end
    zeros_add_nothing(@air, at, added, peg, @plant.coils[peg].branch_end, end)
  }

  grown
}

pub fn Fern.is_pinched_within(self, stem: Int) -> Bool {
  @pegs.any(peg => @plant.is_within(peg, stem))
}

// A branch can't go if it has a peg in it, or has air that a peg is keeping.
pub fn Fern.pruned(self, id: Int) -> Fern {
  require 0 <= id < @air.size
  require not @is_pinched_within(id) and (@reaches_mouth(id) or @branch_air(id) == 0)
  claim has_only_lost(self, result, id)

  end = @plant.coils[id].branch_end
  rest = Fern {
    plant: @plant.pruned(id),
    air: @air[..id] + @air[end..],
    pegs: @pegs.map(it => renumbered(it, end, id - end)),
    holes: @holes.filter(it => it < id or end <= it).map(it => renumbered(it, end, id - end)),
  }

  prove every peg in @pegs {
    units_behind(rest, renumbered(peg, end, id - end)) == units_behind(self, peg)
  } by {
    if @plant.is_within(id, peg) { branches_nest(@plant, peg, id, end - 1) }
    cuts_take_their_own_air(@air, id, end, peg, @plant.coils[peg].branch_end)
  }

  rest
}

// A branch as it was when it was snipped off, and where it grew.
pub type Cutting { pub readonly parent: Size?, pub readonly at: Size, pub readonly branch: Fern }
  claim @branch.air.size > 0 and @branch.plant.coils[0].branch_end == @branch.air.size

pub fn Fern.cutting(self, id: Size) -> Cutting {
  require id < @air.size
  spec end = @plant.coils[id].branch_end
  claim result.at == id and result.branch.air == @air[id..end]
  claim every it in id..end { result.branch.holes.has(it - id) == @holes.has(it) }

  coil = @plant.coils[id]
  branch = Fern {
    plant: @plant.branch(id),
    air: @air[id..coil.branch_end],
    holes: @holes.filter(it => @plant.is_within(it, id)).map(it => it - id),
  }

  Cutting { parent: coil.parent, at: id, branch }
}

// The units and the pins that a cutting came back without. Behind a peg, that's all of them.
pub data LeftOut { air: Int = 0, pins: Int = 0, is_behind_peg: Bool = false }

pub data Rejoined { fern: Fern, left_out: LeftOut }

// Puts a cutting back, with as many of its pins as there are to spare. It has to come back empty if
// its stem has rolled over its bud (rule 1). Behind a peg it gets neither air nor pins, which would
// add to a sealed count or drain it (rule 3).
pub fn Fern.rejoined(self, cutting: Cutting, spare_pins: Size) -> Rejoined {
  require cutting.at <= @air.size
  claim has_only_gained(self, result.fern, cutting.at)
  claim result.fern.air.size == @air.size + cutting.branch.air.size

  spec is_behind_peg = chamber(result.fern, cutting.at) != mouthpiece
  spec may_have_air = laws.is_in_reach(result.fern, cutting.at) and not is_behind_peg
  claim every id, units in cutting.branch.air {
    result.fern.air[cutting.at + id] == if may_have_air { units } else { 0 }
  }

  spec pins_back = if is_behind_peg { 0 } else { min(cutting.branch.holes.size, spare_pins) }
  claim result.fern.holes.size == @holes.size + pins_back
  claim every hole in cutting.branch.holes[..pins_back] { result.fern.holes.has(cutting.at + hole) }

  // It tells just what it left out.
  claim result.left_out.is_behind_peg == is_behind_peg
  claim result.left_out.air == if may_have_air { 0 } else { cutting.branch.air.sum() }
  claim result.left_out.pins == cutting.branch.holes.size - pins_back

  Cutting { parent, at, branch } = cutting
  grown = @grafted(parent, at, branch.plant)
  if not grown.reaches_mouth(at) {
    left_out = LeftOut { air: branch.air.sum(), pins: branch.holes.size, is_behind_peg: true }
    return Rejoined { fern: grown, left_out }
  }

  gets_air = grown.is_uncovered(at)
  pins = branch.holes[..min(branch.holes.size, spare_pins)]
  fern = Fern {
    ..grown,
    air: if gets_air { @air[..at] + branch.air + @air[at..] } else { grown.air },
    holes: grown.holes + pins.map(hole => at + hole),
  }

  air_left_out = if gets_air { 0 } else { branch.air.sum() }
  Rejoined { fern, left_out: LeftOut { air: air_left_out, pins: branch.holes.size - pins.size } }
}

pub fn Fern.painted(self, id: Int, spring: Spring) -> Fern {
  require 0 <= id < @air.size
  claim result.air == @air and result.pegs == @pegs and result.holes == @holes
  claim every it in 0..@air.size { is_undisturbed(self, it, result, it) }
  claim every it, coil in @plant.coils {
    is_painted = it == id or (@plant.coils[id].parent is not none and @plant.is_within(it, id))
    result.plant.coils[it].spring == if is_painted { spring } else { coil.spring }
  }

  Fern { ..self, plant: @plant.painted(id, spring) }
}

// Puts a saved fern together again. It's none unless the pieces keep every claim that a Fern has.
pub fn Fern.restored(take plant: Plant, air: [Int], pegs: [Int], holes: [Int]) -> Fern? {
  claim if result is some(fern) {
    identical(fern.plant, plant) and fern.air == air and fern.pegs == pegs and fern.holes == holes
  }

  if air.size != plant.coils.size { return none }
  if not are_coils(pegs, air.size) or not are_coils(holes, air.size) { return none }
  is_sound = every id, coil in plant.coils {
    is_covered = coil.parent is some(parent) and air[parent] <= coil.opening
    0 <= air[id] <= coil.length and not (is_covered and (air[id] > 0 or pegs.has(id)))
  }

  if is_sound { Fern { plant, air, pegs, holes } } else { none }
}

fn are_coils(ids: [Int], count: Int) -> Bool {
  ids.all(id => 0 <= id < count) and has_no_repeats(ids)
}

// So no fern that the rules could make is turned away.
pub proof fn every_fern_can_be_restored(fern: Fern) {
  claim Fern.restored(fern.plant, fern.air, fern.pegs, fern.holes) is not none
}
