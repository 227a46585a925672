// The shapes that a child can build: up to three stems, each with twelve buds for fronds.
import ./garden { plain_frond }
import ./plant { Form, Plant, Spring, Sprout }

const stem_length = 40
pub const buds_on_a_stem = 12

// Where a stem grows from the rock. A new one takes the first place that's free.
pub table Place | form: Form {
  middle        | Form { lean: -0.06, bend: 0.18, stalk: 24.0, width: 2.4 }
  left          | Form { lean: -0.72, bend: -0.26, stalk: 22.0, width: 2.0 }
  right         | Form { lean: 0.72, bend: 0.26, stalk: 22.0, width: 2.0 }
}

// Buds are numbered up from the foot of their stem, and the even ones are on its left.
pub type BudNumber = Int where 0 <= it < buds_on_a_stem

// With their leaflets, these hold 18, 34 and 50 units.
pub table FrondSize | length: Int {
  small             | 6
  medium            | 10
  large             | 14
}

pub data Frond { bud: BudNumber, size: FrondSize, spring: Spring }
pub data Stem { place: Place, spring: Spring, fronds: List<Frond> = [] }

// A stem, or one of its buds. Unlike a coil's number, it stays the same as the fern is built.
pub data Site { place: Place, bud: BudNumber? = none }

pub fn opening_of(bud: BudNumber) -> Size { 2 + 3 * bud }

pub fn Frond.sprout(self) -> Sprout {
  side = if @bud % 2 == 0 { -1.0 } else { 1.0 }
  height = F64(@bud) / F64(buds_on_a_stem - 1)
  Sprout { ..plain_frond(@spring, side, height, length: @size.length), opening: opening_of(@bud) }
}

pub fn Stem.sprout(self) -> Sprout {
  sides = @fronds.map(frond => frond.sprout())
  Sprout { opening: Int(@place), length: stem_length, spring: @spring, form: @place.form, sides }
}

pub fn plant_of(stems: [Stem]) -> Plant { Plant(stems.map(stem => stem.sprout())) }

// Whether the stems and their fronds are in order, with no two in one place.
pub fn is_buildable(stems: [Stem]) -> Bool {
  not stems.is_empty()
    and is_rising(stems.map(stem => Int(stem.place)))
    and stems.all(stem => is_rising(stem.fronds.map(frond => Int(frond.bud))))
}

fn is_rising(numbers: [Int]) -> Bool {
  every i in 1..numbers.size { numbers[i - 1] < numbers[i] }
}

// The rest of these are for a plant that a child built.
pub fn stems_of(plant: Plant) -> List<Stem> {
  var stems = List<Stem>()
  for id, coil in plant.coils {
    if plant.is_leaflet(id) { continue }
    site = site_of(plant, id)
    if site.bud is some(bud) {
      size = FrondSize.all.first_where(it => it.length == coil.length)
        else panic("no frond is that long")
      stems[stems.size - 1].fronds.push(Frond { bud, size, spring: coil.spring })
    } else {
      stems.push(Stem { place: site.place, spring: coil.spring })
    }
  }

  stems
}

// Where a stem or a frond grows.
pub fn site_of(plant: Plant, id: Int) -> Site {
  coil = plant.coils[id]
  stem = coil.parent else return Site { place: Place.all[coil.opening] }
  Site { ..site_of(plant, stem), bud: (coil.opening - opening_of(0)) / 3 }
}

// The stem or the frond that grows there, if there is one.
pub fn coil_at(plant: Plant, site: Site) -> Int? {
  stem = try plant.coils.find_where(coil => coil.parent is none and coil.opening == Int(site.place))
  bud = site.bud else return stem
  try plant.coils.find_where(coil => coil.parent == stem and coil.opening == opening_of(bud))
}

// What the page calls the part that grows there, or the bud if it's empty.
pub fn name_at(plant: Plant, site: Site) -> Text {
  if coil_at(plant, site) is some(id) { return plant.name_of(id) }
  bud = site.bud else return "{site.place.name} stem"
  name = "bud {bud + 1}"
  if plant.has_one_stem() { name } else { "{name}, {site.place.name} stem" }
}
