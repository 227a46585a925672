// Paints pegs and pinholes, and the glow round the branch that a tool is aimed at.
import browser
import math { pi }
import ../rules/fern { Fern }
import ../scene/geometry { Spot }
import ../scene/pose { Tube }
import ./brush { Pen, add_polygon, at_spot, dot, fill, fill_shape, stroke, stroke_shape, write }

pub fn paint_aim(pen: Pen, branch: [Tube]) {
  pen.begin_path()
  for tube in branch {
    if tube.emerged == 1.0 { add_polygon(pen, tube.seam(0.0) + tube.spiral()) }
  }

  stroke(pen, "#fff3df60", branch[0].width + 1.3)
}

// `pixel` is the size of a screen pixel in the scene, which keeps the counts readable at any zoom.
pub fn paint_tools(pen: Pen, fern: Fern, tubes: [Tube], seconds: F64, pixel: F64) {
  for id in fern.holes {
    paint_pinhole(pen, tubes[id], F64(fern.plant.coils[id].halfway()), seconds)
  }

  for id in fern.pegs { paint_peg(pen, tubes[id]) }
  for id in fern.pegs {
    end = tubes[id].peg_end().ahead(11.0 * pixel)
    paint_count(pen, Spot { ..end, heading: 0.0 }, fern.branch_air(id), pixel)
  }
}

fn paint_peg(pen: Pen, tube: Tube) {
  jaws = "M0 1.3 L-.5 1 L-.6 -.9 L-.9 -3.1 L-.5 -3.2 L0 -1 z M0 1.3 L.5 1 L.6 -.9 L.9 -3.1 L.5 -3.2 L0 -1 z"
  at_spot(pen, tube.grip(), tube.tool_size(), () => {
    fill_shape(pen, jaws, "#f0c48a")
    stroke_shape(pen, jaws, "#5c3515", 0.12)
    dot(pen, 0.0, -1.0, 0.36, "#4a5061")
    dot(pen, 0.0, -1.0, 0.2, "#e4e9f2")
  })
}

fn paint_count(pen: Pen, spot: Spot, units: Int, pixel: F64) {
  text = "{units}"
  width = 12.0 + 8.0 * F64(text.size)
  at_spot(pen, spot, pixel, () => {
    pen.begin_path()
    pen.round_rect(-width / 2.0, -10, width, 20, 10)
    stroke(pen, "#5c3515", 2.0)
    fill(pen, "#fff3df")
    write(pen, text, "#241604")
  })
}

// The pin stays by its hole as a marker, and rides on the roll while that covers the hole.
fn paint_pinhole(pen: Pen, tube: Tube, halfway: F64, seconds: F64) {
  at_spot(
    pen,
    tube.at(min(tube.unrolled, halfway) - 0.4).turned(-tube.curl * pi / 2.0),
    tube.tool_size(),
    () => {
      if tube.unrolled >= halfway { paint_wisps(pen, seconds) }
      dot(pen, 0.0, 0.0, 0.24, "#120a18")
      stroke_shape(pen, "M0 0 L1.5 -2.2", "#eef1f8", 0.16)
      dot(pen, 1.6, -2.35, 0.66, "#fff3df")
      dot(pen, 1.6, -2.35, 0.55, "#f5323f")
    },
  )
}

fn paint_wisps(pen: Pen, seconds: F64) {
  for wisp in 0..7 {
    age = (seconds * 1.6 + F64(wisp) / 7.0).floor_mod(1.0)
    drift = (F64(wisp) * 2.4).sin()
    dot(pen, drift * age, -4.0 * age, 0.12 + 0.45 * age, "rgb(255 255 255 / {0.7 * (1.0 - age)})")
  }
}
