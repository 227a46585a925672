// The outline of a child's own fern, as it would lie fully open. She builds by it, so the fern
// itself may be curled up.
import ../rules/plant { Plant }
import ../rules/shape { Frond, Site, Stem, buds_on_a_stem, coil_at, plant_of, stems_of }
import ./geometry { Spot }
import ./pose { Tube, open_pose }

// A bud is marked a little way out from its stem, which keeps the two sides apart for a finger.
const bud_stalk = 4.5

// `opening` and `lean` are those of a frond that grows there.
pub data BudMark { site: Site, opening: Int, lean: F64, foot: Spot, is_empty: Bool }

pub fn BudMark.center(self) -> Spot { @foot.ahead(bud_stalk) }

pub data Outline {
  stems: List<Stem>,
  buds: List<BudMark>,
  // The tubes with a large frond on every bud. The camera fits these, so a new frond can't move it.
  fullest: List<Tube>,
}

pub fn Outline.new(plant: Plant) -> Outline {
  stems = stems_of(plant)
  fronds = List.filled_by(buds_on_a_stem, bud => Frond { bud, size: :large, spring: :green })
  var buds = List<BudMark>(), fullest = List<Tube>()
  for stem in stems {
    bushy = plant_of([Stem { ..stem, fronds: copy fronds }])
    tubes = open_pose(bushy)
    for bud, id in bushy.sides_of(0) {
      is_empty = stem.fronds.all(frond => frond.bud != bud)
      (site, coil) = (Site { place: stem.place, bud }, bushy.coils[id])
      buds.push(BudMark {
        site,
        opening: coil.opening,
        lean: coil.form.lean,
        foot: tubes[id].foot,
        is_empty,
      })
    }

    fullest.extend(tubes)
  }

  Outline { stems, buds, fullest }
}

// The buds, moved to where their stems are in these open tubes.
pub fn Outline.buds_on(self, plant: Plant, tubes: [Tube]) -> List<BudMark> {
  @buds.map(mark => {
    stem = coil_at(plant, Site { place: mark.site.place }) else panic("a bud has no stem")
    BudMark { ..mark, foot: tubes[stem].joint(mark.opening).0.turned(mark.lean) }
  })
}

// The bud that's nearest to the spot, if any is within reach.
pub fn bud_near(buds: [BudMark], spot: Spot, reach: F64) -> Site? {
  var nearest: Site? = none, least_gap = bud_stalk / 2.0 + reach
  for mark in buds {
    gap = mark.center().distance_to(spot)
    if gap < least_gap { (nearest, least_gap) = (some(mark.site), gap) }
  }

  nearest
}

// Each stem and then its buds, in the order that the keys go through them.
pub fn Outline.sites(self) -> List<Site> {
  @stems.flat_map(stem => {
    [Site { place: stem.place }] + @buds.map(mark => mark.site).filter(it => it.place == stem.place)
  })
}

// The site to choose after this one, or before it, going round at the ends.
pub fn next_site(sites: [Site], from: Site?, is_forward: Bool) -> Site {
  at = sites.find_where(site => site == from) else (if is_forward { -1 } else { 0 })
  sites[(at + (if is_forward { 1 } else { -1 })).floor_mod(sites.size)]
}
