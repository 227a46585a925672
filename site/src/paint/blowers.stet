// Paints the fern as striped paper tubes.
import browser
import ../rules/plant { Plant, Spring }
import ../scene/pose { Tube }
import ./brush { Pen, add_polygon, at_spot, fill, stroke, trace_line }

pub data Dye { paper: Literal, stripe: Literal, edge: Literal }

pub table dye_of(spring: Spring) -> Dye {
  :yellow => Dye { paper: "#ffd84d", stripe: "#fff7cf", edge: "#7d5410" }
  :green  => Dye { paper: "#5fd068", stripe: "#d9f9b4", edge: "#14522f" }
  :blue   => Dye { paper: "#35b6e8", stripe: "#d3f4ff", edge: "#10436e" }
  :violet => Dye { paper: "#a07cf5", stripe: "#ece1ff", edge: "#38226f" }
  :pink   => Dye { paper: "#ff5f8f", stripe: "#ffe0e6", edge: "#701740" }
}

// Side coils go behind their parents, so that each seems to grow out of its stem.
pub fn paint_fern(pen: Pen, plant: Plant, tubes: [Tube]) {
  for id, coil in reverse plant.coils {
    // The buds of a bud are too small to see.
    if coil.parent is some(parent) and tubes[parent].emerged < 0.8 { continue }
    dye = dye_of(coil.spring)
    if not plant.is_leaflet(id) { paint_feathers(pen, tubes[id], dye) }
    paint_open_part(pen, tubes[id], dye)
    if tubes[id].rolled > 0.05 { paint_roll(pen, tubes[id], dye) }
  }
}

fn paint_open_part(pen: Pen, tube: Tube, dye: Dye) {
  trace_line(pen, tube.seam(-1.0) + tube.seam(1.0).reversed())
  pen.close_path()
  stroke(pen, dye.edge, tube.width * 0.3)
  fill(pen, dye.paper)
  if tube.emerged == 1.0 { paint_stripes(pen, tube, dye) }
}

// The stripes wind round the tube, as on a barber's pole.
fn paint_stripes(pen: Pen, tube: Tube, dye: Dye) {
  (band, slant) = (tube.width * 0.28, tube.width * 0.45 * tube.curl)
  pen.begin_path()
  var start = tube.width * 0.6
  while start < tube.reach() {
    add_polygon(pen, [
      tube.skin(start, -1.0),
      tube.skin(start + band, -1.0),
      tube.skin(start + slant + band, 1.0),
      tube.skin(start + slant, 1.0),
    ])
    start += tube.width * 0.9
  }

  fill(pen, dye.stripe)
}

// A tuft of feathers is wound up in the heart of each larger coil, and fans out last.
fn paint_feathers(pen: Pen, tube: Tube, dye: Dye) {
  shown = 1.0 - tube.rolled / 2.0
  if shown <= 0.0 { return }
  for angle in [-0.75, 0.75, 0.0] {
    at_spot(
      pen,
      tube.tip().turned(angle * shown),
      tube.width * shown * (1.0 - 0.3 * angle.abs()),
      () => {
        pen.begin_path()
        pen.move_to(0, 0)
        pen.quadratic_curve_to(-0.7, -1.1, 0, -2)
        pen.quadratic_curve_to(0.7, -1.1, 0, 0)
        fill(pen, if angle == 0.0 { dye.stripe } else { dye.paper })
      },
    )
  }
}

fn paint_roll(pen: Pen, tube: Tube, dye: Dye) {
  trace_line(pen, tube.spiral())
  stroke(pen, dye.edge, tube.pitch() * 1.15)
  stroke(pen, dye.paper, tube.pitch() * 0.7)
  if tube.emerged == 1.0 { stroke(pen, dye.stripe, tube.pitch() * 0.16) }
}
