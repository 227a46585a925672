// Grows the big ferns of the garden. A species is a way of handing out springs, and that alone
// decides the order in which a fern opens.
import random { Rng }
import ./fern { Fern }
import ./plant { Form, Plant, Spring, Sprout }
import ./play { Kit, Play }

const seconds_to_fill = 10.0

const kit = Kit { pegs: 8, pins: 4 }

pub table Species | label: Str       | habit: Str {
  lady            | "Lady fern"      | "Its leaflets are weakest, so each frond opens before the stem moves on."
  firework        | "Firework fern"  | "Its stems are weakest, so they shoot up bare and then burst into leaf."
  harlequin       | "Harlequin fern" | "Its springs are all mixed up, so the fronds open one color at a time."
}

// The ferns are numbered from 0, and take the species in turn.
pub fn species_of(number: Size) -> Species { Species.all[number % Species.all.size] }

pub fn start(number: Size) -> Play { Play(Fern(grow(number)), kit, seconds_to_fill) }

// The page opens with two fronds already pinched, to show what's wound up in the rest.
pub fn welcome() -> Play {
  var play = start(0)
  fronds = play.fern.plant.sides_of(0)
  play.advance(seconds_to_fill / 2.0, true)
  for id in [fronds[1], fronds[4]] { _ = play.apply(:peg, id) }
  play.advance(seconds_to_fill / 4.0, false)
  play
}

pub fn grow(number: Size) -> Plant {
  var rng = random.new(number)
  species = species_of(number)
  side = if number % 2 == 0 { 1.0 } else { -1.0 }
  tall = Form {
    lean: -0.16 * side,
    bend: (0.4 + 0.2 * rng.float()) * side,
    stalk: 22.0,
    width: 2.4,
  }

  left = Form { lean: -0.7, bend: -0.7 - 0.15 * rng.float(), stalk: 20.0, width: 2.0 }
  right = Form { lean: 0.7, bend: 0.7 + 0.15 * rng.float(), stalk: 20.0, width: 2.0 }

  Plant([
    grow_stem(edit rng, species, tall, pairs: 7, is_tallest: true),
    grow_stem(edit rng, species, left),
    grow_stem(edit rng, species, right),
  ])
}

fn grow_stem(
  edit rng: Rng,
  species: Species,
  form: Form,
  pairs: Int = 6,
  is_tallest: Bool = false,
) -> Sprout {
  longest = (if is_tallest { 18.0 } else { 12.0 }) + 2.0 * rng.float()
  var sides = List<Sprout>(), opening = 3
  for pair in 0..pairs {
    height = F64(pair) / F64(pairs - 1)
    length = (longest - (longest - 4.0) * height.pow(1.4)).to_int_clamped(3, 30)
    for side in [-1.0, 1.0] {
      spring = frond_spring(edit rng, species)
      frond = grow_frond(spring, length, side, height, at => leaflet_spring(species, spring, at))
      sides.push(Sprout { ..frond, opening })
    }

    opening += 3 + length / 4
  }

  Sprout { length: opening + 1, spring: stem_spring(species, is_tallest), form, sides }
}

// A frond that's all of one color. At the usual length it holds 50 units, with its leaflets.
pub fn plain_frond(spring: Spring, side: F64, height: F64, length: Int = 14) -> Sprout {
  grow_frond(spring, length, side, height, _ => spring)
}

// A frond's side is -1 or 1, and its height goes from 0 at the foot of its stem to 1 at the tip.
// `leaflet_at` gives a leaflet's spring, by how far along the frond it is, from 0 to 1.
fn grow_frond(
  spring: Spring,
  length: Int,
  side: F64,
  height: F64,
  leaflet_at: fn(F64) -> Spring,
) -> Sprout {
  bulk = 0.55 + F64(length) / 40.0
  var sides = List<Sprout>()
  for opening in 1..length - 1 {
    along = F64(opening) / F64(length)
    hand = if opening % 2 == 0 { side } else { -side }
    form = Form {
      lean: 1.1 * hand,
      bend: -0.45 * hand,
      stalk: 1.1,
      width: 1.45,
      scale: bulk * (0.9 - 0.42 * along * along),
    }

    sides.push(Sprout { opening, length: 3, spring: leaflet_at(along), form })
  }

  form = Form {
    lean: (1.3 - 0.4 * height) * side,
    bend: -0.5 * side,
    stalk: 3.9 * bulk,
    width: 1.15 * bulk,
  }

  Sprout { length, spring, form, sides }
}

table stem_spring(species: Species, is_tallest: Bool) -> Spring {
  :lady      | true  => :violet
  :lady      | false => :pink
  :firework  | _     => :yellow
  :harlequin | _     => :green
}

fn frond_spring(edit rng: Rng, species: Species) -> Spring {
  match species {
    :lady => :blue
    :firework => :green
    :harlequin => Spring.all[rng.below(Spring.all.size)]
  }
}

fn leaflet_spring(species: Species, frond: Spring, along: F64) -> Spring {
  match species {
    :lady => if along < 0.68 { :green } else { :yellow }
    :firework => if along < 0.35 { :blue } else if along < 0.65 { :violet } else { :pink }
    :harlequin => frond
  }
}
