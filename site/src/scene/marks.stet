// Where the pins and the pegs' tags lie. The painter and the picker both ask here, so that what
// someone sees is what they click.
import math { pi }
import ../rules/fern { Fern }
import ./geometry { Spot }
import ./pose { Tube }

// These two are measured from a pin's point, in its tube's tool size.
pub const head_offset = Spot { x: 1.6, y: -2.35 }
pub const head_radius = 0.66

// The pin stays by its hole as a marker, and rides on the roll while that covers the hole.
pub fn pin_point(fern: Fern, tubes: [Tube], id: Int) -> Spot {
  tube = tubes[id]
  halfway = F64(fern.plant.coils[id].halfway())
  tube.at(min(tube.unrolled, halfway) - 0.4).turned(-tube.curl * pi / 2.0)
}

pub fn pin_head(fern: Fern, tubes: [Tube], id: Int) -> Spot {
  size = tubes[id].tool_size()
  pin_point(fern, tubes, id).to_right(head_offset.x * size).ahead(-head_offset.y * size)
}

// A peg's count. Its height and width are in screen pixels, which keeps it readable at any zoom.
pub data Tag { center: Spot, text: Text }

pub const tag_height = 20.0

pub fn Tag.width(self) -> F64 { 12.0 + 8.0 * F64(@text.size) }

// `pixel` is the size of a screen pixel in the scene.
pub fn tag_of(fern: Fern, tubes: [Tube], id: Int, pixel: F64) -> Tag {
  end = tubes[id].peg_end().ahead(11.0 * pixel)
  Tag { center: Spot { ..end, heading: 0.0 }, text: "{fern.branch_air(id)}" }
}
