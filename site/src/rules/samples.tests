import ./fern { Fern }
import ./gauge { read_gauges }
import ./plant { Plant, Spring, Sprout }
import ./shape { Frond, Place, Stem }

pub const stem = 0
pub const stiff_frond = 1
pub const weak_frond = 2
pub const leaflet = 3

// A blue stem with a pink frond, and above that a green one, which has a yellow leaflet.
pub fn small_plant() -> Plant {
  tip = Sprout { opening: 4, length: 3, spring: :yellow }
  sides: List<Sprout> = [
    Sprout { opening: 1, length: 4, spring: :pink },
    Sprout { opening: 4, length: 6, spring: :green, sides: [tip] },
  ]
  Plant([Sprout { length: 8, spring: :blue, sides }])
}

// Blows until no coil has room.
pub fn fill(edit fern: Fern) {
  while fern.blow() is not none {}
}

pub fn full_fern(plant: Plant) -> Fern {
  var fern = Fern(plant)
  fill(edit fern)
  fern
}

// Each gauge, as in "green 0/40".
pub fn gauges(fern: Fern) -> Text {
  read_gauges(fern).map(it => "{it.spring.name} {it.air}/{it.capacity}").join(", ")
}

pub type Small = Int where 0 <= it <= 11
pub data Bud { depth: Small, opening: Small, length: Small, spring: Spring }

fn graft(edit stock: Sprout, bud: Bud, depth: Int) {
  if depth > 0 and not stock.sides.is_empty() {
    return graft(edit stock.sides[stock.sides.size - 1], bud, depth - 1)
  }

  stock.sides.push(Sprout {
    opening: bud.opening % stock.length,
    length: 3 + bud.length % 4,
    spring: bud.spring,
  })
}

// Grows a random plant from a test's generated buds.
pub fn fern_of(buds: [Bud]) -> Fern {
  var stock = Sprout { length: 6, spring: :blue }
  for bud in buds[..min(buds.size, 10)] { graft(edit stock, bud, bud.depth % 3) }
  Fern(Plant([stock, Sprout { length: 4, spring: :violet }]))
}

// Three stems with 36 large fronds, in every color.
pub fn largest_shape() -> List<Stem> {
  Place.all.map(place => {
    fronds = List.filled_by(12, bud => {
      Frond { bud, size: :large, spring: Spring.all[(bud + Int(place)) % 5] }
    })

    Stem { place, spring: :green, fronds }
  })
}
