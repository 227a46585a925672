// Paints the outline that a child builds by, and the buds that she could grow a frond on.
import browser
import ../rules/plant { Plant, Spring }
import ../scene/outline { BudMark }
import ../scene/pose { Tube }
import ./blowers { dye_of }
import ./brush { Pen, add_polygon, at_spot, dot, stroke, stroke_shape, trace_line }
import ./tools { halo }

const bud_radius = 1.5

// `tubes` is the plant as it would be fully open, and `drawn` as it is. A tube that's drawn fully
// open needs no outline.
pub fn paint_outline(pen: Pen, plant: Plant, tubes: [Tube], drawn: [Tube], buds: [BudMark]) {
  pen.global_alpha = 0.3
  for id, coil in plant.coils {
    if plant.is_leaflet(id) { continue }
    end = if coil.parent is none { id + 1 } else { coil.branch_end }
    pen.begin_path()
    for part in id..end {
      if drawn[part].rolled == 0.0 { continue }

      // This is painted in every frame, and a leaflet is too short for its bend to be missed.
      tube = tubes[part]
      if part == id {
        add_polygon(pen, tube.seam(0.0))
      } else {
        add_polygon(pen, [tube.foot, tube.tip()])
      }
    }

    stroke(pen, dye_of(coil.spring).paper, tubes[id].width * 0.7)
  }

  for mark in buds {
    if not mark.is_empty { continue }
    trace_line(pen, [mark.foot, mark.center()])
    stroke(pen, "#d9f9b4", 0.25)
    dot(pen, mark.center().x, mark.center().y, 0.6, "#d9f9b4")
  }

  pen.global_alpha = 1.0
}

// These go on top of the fern, since its roll may be in front of a bud.
pub fn paint_empty_buds(pen: Pen, buds: [BudMark], spring: Spring) {
  for mark in buds {
    if not mark.is_empty { continue }
    at_spot(pen, mark.center().turned(-mark.foot.heading), bud_radius, () => {
      dot(pen, 0.0, 0.0, 1.0, "#14122bc0")
      stroke(pen, dye_of(spring).paper, 0.12)
      stroke_shape(pen, "M-.5 0 H.5 M0 -.5 V.5", dye_of(spring).paper, 0.22)
    })
  }
}

pub fn paint_bud_aim(pen: Pen, mark: BudMark) {
  dot(pen, mark.center().x, mark.center().y, bud_radius + 0.7, "#14122bc0")
  stroke(pen, halo, 0.45)
}
