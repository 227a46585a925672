// Paints pegs and pinholes, and the halo round the branch that a tool is aimed at.
import browser
import ../rules/fern { Fern }
import ../scene/marks { Tag, head_offset, head_radius, pin_point, tag_height, tags_on }
import ../scene/pose { Tube }
import ./brush {
  Pen, add_polygon, at_spot, dot, fill, fill_shape, stroke, stroke_shape, trace_line, write,
}

pub const halo = "#ffe97a"

pub fn paint_aim(pen: Pen, branch: [Tube]) {
  pen.begin_path()
  for tube in branch {
    if tube.emerged == 1.0 { add_polygon(pen, tube.seam(0.0) + tube.spiral()) }
  }

  // A see-through glow would turn gray against the night, so this is a solid line, with its middle
  // wiped clear for the fern to be painted in.
  width = branch[0].width + 1.1
  stroke(pen, halo, width + 0.8)
  pen.global_composite_operation = :destination_out
  stroke(pen, "black", width)
  pen.global_composite_operation = :source_over
}

// `pixel` is the size of a screen pixel in the scene.
pub fn paint_tools(pen: Pen, fern: Fern, tubes: [Tube], seconds: F64, pixel: F64) {
  for id in fern.holes { paint_pin(pen, fern, tubes, id, seconds) }
  for id in fern.pegs { paint_peg(pen, tubes[id]) }

  // A string shows which peg a tag belongs to, since it may have made way for another.
  tags = tags_on(fern, tubes, pixel)
  for i, id in fern.pegs {
    trace_line(pen, [tubes[id].peg_end(), tags[i].center])
    stroke(pen, "#f0c48a", 1.5 * pixel)
  }

  for tag in tags { paint_tag(pen, tag, pixel) }
}

fn paint_peg(pen: Pen, tube: Tube) {
  jaws = "M0 1.3 L-.5 1 L-.6 -.9 L-.9 -3.1 L-.5 -3.2 L0 -1 z M0 1.3 L.5 1 L.6 -.9 L.9 -3.1 L.5 -3.2 L0 -1 z"
  at_spot(pen, tube.grip(), tube.tool_size(), () => {
    fill_shape(pen, jaws, "#f0c48a")
    stroke_shape(pen, jaws, "#5c3515", 0.12)
    dot(pen, 0.0, -1.0, 0.36, "#4a5061")
    dot(pen, 0.0, -1.0, 0.2, "#e4e9f2")
  })
}

fn paint_tag(pen: Pen, tag: Tag, pixel: F64) {
  at_spot(pen, tag.center, pixel, () => {
    pen.begin_path()
    pen.round_rect(-tag.width() / 2.0, -tag_height / 2.0, tag.width(), tag_height, tag_height / 2.0)
    stroke(pen, "#5c3515", 2.0)
    fill(pen, "#fff3df")
    write(pen, tag.text, "#241604")
  })
}

fn paint_pin(pen: Pen, fern: Fern, tubes: [Tube], id: Int, seconds: F64) {
  at_spot(pen, pin_point(fern, tubes, id), tubes[id].tool_size(), () => {
    if tubes[id].unrolled >= F64(fern.plant.coils[id].halfway()) { paint_wisps(pen, seconds) }
    dot(pen, 0.0, 0.0, 0.24, "#120a18")
    stroke_shape(pen, "M0 0 L{head_offset.x} {head_offset.y}", "#eef1f8", 0.16)
    dot(pen, head_offset.x, head_offset.y, head_radius, "#fff3df")
    dot(pen, head_offset.x, head_offset.y, 0.55, "#f5323f")
  })
}

fn paint_wisps(pen: Pen, seconds: F64) {
  for wisp in 0..7 {
    age = (seconds * 1.6 + F64(wisp) / 7.0).floor_mod(1.0)
    drift = (F64(wisp) * 2.4).sin()
    dot(pen, drift * age, -4.0 * age, 0.12 + 0.45 * age, "rgb(255 255 255 / {0.7 * (1.0 - age)})")
  }
}
