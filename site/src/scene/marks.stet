// Where the pins, the pegs and their tags lie. The painter and the picker both ask here, so that
// what someone sees is what they click.
import math { pi }
import ../rules/fern { Fern }
import ./geometry { Spot }
import ./pose { Tube }

// These two are measured from a pin's point, in its tube's tool size.
pub const head_offset = Spot { x: 1.6, y: -2.35 }
pub const head_radius = 0.66

// The pin stays by its hole as a marker, and rides on the roll while that covers the hole.
pub fn pin_point(fern: Fern, tubes: [Tube], id: Int) -> Spot {
  tube = tubes[id]
  halfway = F64(fern.plant.coils[id].halfway())
  tube.at(min(tube.unrolled, halfway) - 0.4).turned(-tube.curl * pi / 2.0)
}

pub fn pin_head(fern: Fern, tubes: [Tube], id: Int) -> Spot {
  size = tubes[id].tool_size()
  pin_point(fern, tubes, id).to_right(head_offset.x * size).ahead(-head_offset.y * size)
}

// A peg's count. Its height and width are in screen pixels, which keeps it readable at any zoom.
pub data Tag { center: Spot, text: Text }

pub const tag_height = 20.0

pub fn Tag.width(self) -> F64 { 12.0 + 8.0 * F64(@text.size) }

// The tag at the end of its peg, where it lies if no other is in the way. `pixel` is the size of a
// screen pixel in the scene.
pub fn tag_of(fern: Fern, tubes: [Tube], id: Int, pixel: F64) -> Tag {
  end = tubes[id].peg_end().ahead(11.0 * pixel)
  Tag { center: Spot { ..end, heading: 0.0 }, text: "{fern.branch_air(id)}" }
}

// The least room between two tags, in screen pixels, which leaves their edges clear.
const tag_gap = 3.0

// How far apart their centers have to be, either across or down.
fn Tag.spacing(self, other: Tag, pixel: F64) -> (F64, F64) {
  (((@width() + other.width()) / 2.0 + tag_gap) * pixel, (tag_height + tag_gap) * pixel)
}

fn Tag.is_clear_of(self, other: Tag, pixel: F64) -> Bool {
  (across, down) = @spacing(other, pixel)

  // A tag that's been put right beside the other mustn't fail by a rounding error.
  (@center.x - other.center.x).abs() > across * 0.99
    or (@center.y - other.center.y).abs() > down * 0.99
}

// Slides a tag the shortest way to where it's clear of the others. It goes only down or toward the
// middle, where there's room on the screen.
fn Tag.moved_clear(self, others: [Tag], pixel: F64) -> Tag {
  inward = if @center.x > 0.0 { -1.0 } else { 1.0 }
  places = others.flat_map(other => {
    (across, down) = @spacing(other, pixel)
    [
      Spot { ..@center, x: other.center.x + inward * across },
      Spot { ..@center, y: other.center.y + down },
    ]
  })

  ([@center] + places)
      .map(center => Tag { ..self, center })
      .filter(tag => others.all(other => tag.is_clear_of(other, pixel)))
      .min_by(tag => tag.center.distance_to(@center))
    else panic("there's room below the lowest tag")
}

// A tag for each peg, in the same order. The later ones make way, so that none hides another.
pub fn tags_on(fern: Fern, tubes: [Tube], pixel: F64) -> List<Tag> {
  var tags = List<Tag>()
  for id in fern.pegs {
    tags.push(tag_of(fern, tubes, id, pixel).moved_clear(tags, pixel))
  }

  tags
}

// The part of the scene that a tool covers: all that's within `radius` of a short line, which runs
// `half_length` each way from its center, along that spot's heading.
pub data Mark { coil: Int, center: Spot, half_length: F64 = 0.0, radius: F64 }

// This is 0 anywhere on the mark.
pub fn Mark.gap_to(self, spot: Spot) -> F64 {
  along =
    (spot.x - @center.x) * @center.heading.sin() - (spot.y - @center.y) * @center.heading.cos()
  max(@center.ahead(along.clamp(-@half_length, @half_length)).distance_to(spot) - @radius, 0.0)
}

// On a phone a pin's head is only a speck, so it counts as having this radius in pixels.
const least_head_radius = 6.0

// Every pin's head, peg and tag, in the order that they're painted.
pub fn marks_on(fern: Fern, tubes: [Tube], pixel: F64) -> List<Mark> {
  heads = fern.holes.map(coil => {
    radius = max(head_radius * tubes[coil].tool_size(), least_head_radius * pixel)
    Mark { coil, center: pin_head(fern, tubes, coil), radius }
  })

  pegs = fern.pegs.map(coil => {
    size = tubes[coil].tool_size()
    Mark {
      coil,
      center: tubes[coil].grip().ahead(size),
      half_length: 1.5 * size,
      radius: 0.9 * size,
    }
  })

  placed = tags_on(fern, tubes, pixel)
  tags = List.filled_by(placed.size, i => {
    (coil, tag) = (fern.pegs[i], placed[i])
    half_length = (tag.width() - tag_height) / 2.0 * pixel
    Mark {
      coil,
      center: tag.center.turned(pi / 2.0),
      half_length,
      radius: tag_height / 2.0 * pixel,
    }
  })

  heads + pegs + tags
}

// A sleeper's "zzz" lies just beyond its frond. As that's wound into its stem's roll, the "zzz"
// moves to the nearest part of the roll's rim.
pub fn snore_spot(fern: Fern, tubes: [Tube], id: Int) -> Spot {
  frond = tubes[id]
  beside = frond.at(4.2)
  stem = tubes[fern.plant.coils[id].parent else return beside]
  center = stem.roll_center()
  outward = (frond.foot.x - center.x).atan2(center.y - frond.foot.y)
  rim = Spot { ..center, heading: outward }.ahead(stem.roll_radius() + 3.2)
  wound = min((1.0 - frond.emerged) * 2.5, 1.0)
  Spot { x: beside.x + (rim.x - beside.x) * wound, y: beside.y + (rim.y - beside.y) * wound }
}
