// One of a child's ferns, as it's saved in her browser.
import json { Json }
import ./building { kit }
import ./fern { Fern }
import ./laws
import ./shape { Stem, is_buildable, plant_of, stems_of }

// `air`, `pegs` and `pins` go by the coils' numbers in the plant that `stems` describes. So a
// change to how a stem or a frond is grown needs a new version of this.
pub data Keepsake {
  name: Text,
  stems: List<Stem>,
  air: List<Int>,
  pegs: List<Int>,
  pins: List<Int>,
}

pub Keepsake is Json { is_saved = true }

// A fern's air, once it has moved by itself. This is saved apart from the fern, and counts only
// while `fern_text` is still what's saved for that. So however late it's written, it undoes no
// change.
pub data MovedAir { fern_text: Text, air: List<Int> }

pub MovedAir is Json {
  is_saved = true
  fern_text as "since"
}

pub fn Keepsake.new(name: Str, fern: Fern) -> Keepsake {
  claim result.name == name
  claim result.air == fern.air and result.pegs == fern.pegs and result.pins == fern.holes

  Keepsake { name, stems: stems_of(fern.plant), air: fern.air, pegs: fern.pegs, pins: fern.holes }
}

// The fern just as it was saved, or none if she couldn't have made it.
pub fn Keepsake.fern(self) -> Fern? {
  claim if result is some(fern) {
    fern.air == @air
      and fern.pegs == @pegs
      and fern.holes == @pins
      and @pegs.size <= 8
      and @pins.size <= 4
  }

  if not is_buildable(@stems) { return none }
  if @pegs.size > kit.pegs or @pins.size > kit.pins { return none }
  fern = try Fern.restored(plant_of(@stems), @air, @pegs, @pins)
  if (@pegs + @pins).any(id => fern.plant.is_leaflet(id)) { none } else { fern }
}

// Whether air has settled or leaked behind a peg since this was made of that fern.
pub fn Keepsake.is_out_of_date(self, fern: Fern) -> Bool {
  fern.pegs.any(peg => {
    end = fern.plant.coils[peg].branch_end
    @air[peg..end] != fern.air[peg..end]
  })
}

// That fern, with the air behind its pegs as it was kept. The breath in the rest of it stays.
pub fn with_pinched_air(fern: Fern, kept: Keepsake) -> Fern {
  require kept.air.size == fern.air.size
  claim identical(result.plant, fern.plant)
  claim result.pegs == fern.pegs and result.holes == fern.holes
  claim every id, units in fern.air {
    result.air[id] == if laws.chamber(fern, id) == laws.mouthpiece { units } else { kept.air[id] }
  }

  air = List.filled_by(kept.air.size, id => {
    if fern.reaches_mouth(id) { fern.air[id] } else { kept.air[id] }
  })

  Fern.restored(fern.plant, air, fern.pegs, fern.holes) else panic("it has other pegs")
}

// Nobody blows into a fern on the shelf, so it comes back with only the air that its pegs hold.
pub fn snapped_back(fern: Fern) -> Fern {
  claim identical(result.plant, fern.plant)
  claim result.pegs == fern.pegs and result.holes == fern.holes
  claim laws.keeps_pinched_air(fern, result)
  claim every id, units in fern.air {
    laws.chamber(fern, id) == laws.mouthpiece or result.air[id] == units
  }

  claim laws.has_snapped_back(result)

  var rested = copy fern
  while rested.exhale() is not none {}
  rested
}
