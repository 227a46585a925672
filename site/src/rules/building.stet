// What a child can do to the shape of her own fern, and when she can't.
import ./fern { Fern, has_only_grown, has_only_lost }
import ./laws
import ./plant { Plant, Spring }
import ./play { Kit, Play }
import ./shape { Frond, Place, Site, Stem, coil_at, opening_of, plant_of }

const seconds_to_fill = 8.0

// A saved fern that uses more than this doesn't open, so it mustn't shrink.
pub const kit = Kit { pegs: 8, pins: 4 }

// These change a fern's shape, so they're only for a child's own.
pub table Craft | label: Str {
  grow          | "Grow"
  paint         | "Paint"
  snip          | "Snip"
}

pub table Refusal   | reason: Str {
  no_room_for_stem  | "There's only room for three stems."
  bud_taken         | "That bud has a frond already."
  has_peg           | "That has a peg in it. Release the peg first."
  holds_pinched_air | "That frond is holding air behind a peg. Release the peg first."
  last_stem         | "A fern needs at least one stem."
}

pub fn seedling() -> Fern { Fern(plant_of([Stem { place: :middle, spring: :green }])) }

// The pace goes by the fern's size, so a fern that's been changed needs a new Play.
pub fn play_with(take fern: Fern) -> Play {
  claim identical(result.fern, fern) and result.kit.pegs == 8 and result.kit.pins == 4

  Play(fern, kit, seconds_to_fill)
}

// A fern after a change, what the change was, and the number of the first coil that it was made to.
pub data Rebuilt { fern: Fern, craft: Craft, at: Size }

pub fn grow_stem(fern: Fern, spring: Spring) -> Rebuilt {
  claim if succeeds { has_only_grown(fern, result.fern, result.at) }

  plant = fern.plant
  place = Place.all.first_where(it => coil_at(plant, Site { place: it }) is none)
    else fail Refusal.no_room_for_stem
  at = plant.coils.find_where(coil => coil.parent is none and coil.opening > Int(place))
    else plant.coils.size
  Rebuilt { fern: fern.grafted(none, at, plant_of([Stem { place, spring }])), craft: :grow, at }
}

pub fn grow_frond(fern: Fern, stem: Size, frond: Frond) -> Rebuilt {
  claim if succeeds { has_only_grown(fern, result.fern, result.at) }

  (coils, opening) = (fern.plant.coils, opening_of(frond.bud))
  if coils.any(coil => coil.parent == stem and coil.opening == opening) { fail Refusal.bud_taken }
  at = coils.find_where(coil => coil.parent == stem and coil.opening > opening)
    else coils[stem].branch_end
  Rebuilt { fern: fern.grafted(stem, at, Plant([frond.sprout()])), craft: :grow, at }
}

pub fn paint(fern: Fern, id: Size, spring: Spring) -> Rebuilt {
  Rebuilt { fern: fern.painted(id, spring), craft: :paint, at: id }
}

pub fn snip(fern: Fern, id: Size) -> Rebuilt {
  require id < fern.air.size
  claim fails == laws.must_stay(fern, id)
  claim if succeeds { result.at == id and has_only_lost(fern, result.fern, id) }

  if fern.plant.coils[id].parent is none and fern.plant.has_one_stem() { fail Refusal.last_stem }
  if fern.is_pinched_within(id) { fail Refusal.has_peg }
  if not fern.reaches_mouth(id) and fern.branch_air(id) > 0 { fail Refusal.holds_pinched_air }
  Rebuilt { fern: fern.pruned(id), craft: :snip, at: id }
}
