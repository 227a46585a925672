// Paints the child, who sits on the rock and blows down a hose to the fern's roots.
import browser
import ../scene/geometry { Spot }
import ./brush { Pen, at_spot, dot, fill_shape, stroke_shape }

const seat = Spot { x: -21.0, y: 6.2 }
const size = 0.92
const skin = "#d99a6c"
const hair = "#2a1620"

// `puff` goes from 0 at rest to 1 when she's blowing hard.
pub fn paint_child(pen: Pen, puff: F64) {
  at_spot(pen, seat, size, () => {
    paint_body(pen)
    at_spot(pen, Spot { x: 0.7 + 0.6 * puff, y: -8.7, heading: -0.22 * (1.0 - puff) }, 1.0, () => {
      paint_head(pen)
      paint_face(pen, puff)
    })

    paint_hose(pen, puff)
    stroke_shape(pen, "M.3 -5 L2.9 -4.1 L4.9 -6.4", "#ffcf5c", 1.3)
    dot(pen, 5.3, -7.1, 0.78, skin)
  })
}

fn paint_body(pen: Pen) {
  stroke_shape(pen, "M.5 -1 L4 -2.9 L6 -.9", "#2f4f8f", 1.7)
  stroke_shape(pen, "M6.1 -.6 H7.4", "#b83a4b", 1.2)
  stroke_shape(pen, "M-.4 -.8 L3.8 -.7 L4.6 2", "#3f66b3", 1.9)
  stroke_shape(pen, "M4.5 1.7 L4.8 2.9 H6.1", "#e8505f", 1.45)
  fill_shape(pen, "M-2.2 -.6 Q-2.3 -6.3 .4 -6.4 Q2.5 -6 2.3 -1.3 Q0 -.2 -2.2 -.6 z", "#f2ab3c")
}

fn paint_head(pen: Pen) {
  dot(pen, -3.0, 0.2, 1.25, hair)
  dot(pen, -0.3, -0.25, 2.75, hair)
  fill_shape(
    pen,
    "M-1 .2 Q.2 -.4 .5 -1.5 Q1.5 -1 2.3 -1.3 Q2.6 -.6 2.55 -.1 Q3.1 .4 2.5 .7 Q2.2 2.6 .3 2.6 Q-1.3 2.3 -1 .2 z",
    skin,
  )
  dot(pen, -1.0, 0.6, 0.55, "#c9855a")

  // She wears a party hat.
  at_spot(pen, Spot { x: -0.9, y: -2.3, heading: -0.35 }, 1.0, () => {
    fill_shape(pen, "M-1.5 0 L0 -3.8 L1.5 0 Q0 .6 -1.5 0 z", "#ff5f8f")
    stroke_shape(pen, "M-1.1 -.6 L.85 -1.25 M-.6 -1.9 L.45 -2.3", "#fff7cf", 0.32)
    dot(pen, 0.0, -3.8, 0.48, "#fff7cf")
  })
}

fn paint_face(pen: Pen, puff: F64) {
  cheek = 0.6 + 0.85 * puff
  dot(pen, 1.0 + 0.3 * puff, 1.3, cheek, skin)
  dot(pen, 0.8 + 0.4 * puff, 1.25, cheek * 0.75, "#ec6f6a")
  if puff > 0.5 {
    stroke_shape(pen, "M1.1 -.7 L1.85 -.4 L1.1 -.2", hair, 0.2)
  } else {
    dot(pen, 1.6, -0.25, 0.3, hair)
    stroke_shape(pen, "M1.5 1.4 Q1.9 1.7 2.25 1.45", "#7a3530", 0.16)
  }
}

fn paint_hose(pen: Pen, puff: F64) {
  hose = "M6.5 -7.4 C12 -7.4 10 -1.2 14.5 -2 S17 -6 20 -6.4"
  width = 0.55 + 0.4 * puff
  stroke_shape(pen, hose, "#fff1dc", width)
  pen.line_cap = :butt
  pen.set_line_dash([0.7, 0.7])
  stroke_shape(pen, hose, "#e8505f", width)
  pen.set_line_dash(List<F64>())
  pen.line_cap = :round
  fill_shape(pen, "M3.7 -7.7 L7 -8.1 V-6.7 L3.7 -7.1 z", "#fff1dc")
}
