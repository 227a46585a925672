import ./plant { Plant, Sprout }

pub const stem = 0
pub const stiff_frond = 1
pub const weak_frond = 2
pub const leaflet = 3

// A blue stem with a pink frond, and above that a green one, which has a yellow leaflet.
pub fn small_plant() -> Plant {
  tip = Sprout { opening: 4, length: 3, spring: :yellow }
  sides: List<Sprout> = [
    Sprout { opening: 1, length: 4, spring: :pink },
    Sprout { opening: 4, length: 6, spring: :green, sides: [tip] },
  ]
  Plant([Sprout { length: 8, spring: :blue, sides }])
}
