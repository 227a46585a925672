// Paints the party for a trick that's won: bunting, balloons and a shower of confetti.
import browser
import random { Rng }
import ../rules/plant { Spring }
import ../scene/geometry { Bounds, Spot }
import ./blowers { dye_of }
import ./brush { Pen, at_spot, dot, fill_shape, stroke, stroke_shape, trace_line }

const confetti_pieces = 170
const confetti_lasts = 9.0

// Someone who wants less motion sees the party as it is at this moment.
pub const party_snapshot = 2.5

// `seconds` is the time since the win.
pub fn paint_party(pen: Pen, view: Bounds, seconds: F64) {
  var rng = random.new(5)
  paint_bunting(pen, view, seconds)
  for i in 0..8 { paint_balloon(pen, edit rng, view, i, seconds) }
  if seconds > confetti_lasts { return }
  for i in 0..confetti_pieces { paint_confetti(pen, edit rng, view, i, seconds) }
}

fn color_of(number: Int) -> Str { dye_of(Spring.all[number % Spring.all.size]).paper }

// Goes quickly from 0 toward 1.
fn eased(seconds: F64) -> F64 { 1.0 - (-2.5 * seconds).exp() }

fn paint_bunting(pen: Pen, view: Bounds, seconds: F64) {
  (width, flags) = (view.right - view.left, 18)
  cord = List.filled_by(flags + 1, i => {
    along = F64(i) / F64(flags)
    sag = 20.0 * along * (1.0 - along)
    Spot { x: view.left + along * width, y: view.top + (sag + 5.0) * eased(seconds) - 4.0 }
  })

  trace_line(pen, cord)
  stroke(pen, "#d3f4ff", 0.12)
  for i, spot in cord {
    flutter = 0.15 * (seconds * 3.0 + F64(i)).sin()
    at_spot(pen, spot.turned(flutter), width / 60.0, () => {
      fill_shape(pen, "M-1 0 H1 L0 2.4 z", color_of(i))
    })
  }
}

// They rise from the rock to each side of the fern, and bob there.
fn paint_balloon(pen: Pen, edit rng: Rng, view: Bounds, number: Int, seconds: F64) {
  side = if number % 2 == 0 { view.left } else { view.right }
  x = side * (0.68 + 0.07 * F64(number / 2))
  y = view.top * (0.25 + 0.4 * rng.float()) * eased(seconds / 2.0)
  bob = (seconds * 1.3 + F64(number)).sin()
  at_spot(pen, Spot { x, y: y + 0.5 * bob, heading: 0.08 * bob }, 2.2 * eased(seconds), () => {
    stroke_shape(pen, "M0 1.3 q.4 1 0 2 t0 2", "#d3f4ff90", 0.05)
    fill_shape(
      pen,
      "M0 1.25 C-1.9 0 -.9 -1.2 0 -1.2 S1.9 0 0 1.25 l.2 .25 h-.4 z",
      color_of(number),
    )
    dot(pen, -0.4, -0.5, 0.2, "#ffffff90")
  })
}

// Each piece bursts from the fern's roots, and then flutters down.
fn paint_confetti(pen: Pen, edit rng: Rng, view: Bounds, number: Int, seconds: F64) {
  (across, up, spin) = (rng.float(), rng.float(), 2.0 + 5.0 * rng.float())
  x = (view.left + across * (view.right - view.left)) * eased(seconds) + (seconds * spin).sin()
  y = view.top * ((0.4 + 0.9 * up) * eased(seconds) - 1.4 * seconds / confetti_lasts)
  if y > 0.0 { return }
  at_spot(pen, Spot { x, y, heading: seconds * spin }, 1.0, () => {
    pen.fill_style = color_of(number)
    pen.fill_rect(-0.55, 0, 1.1, 0.1 + 0.5 * (seconds * spin * 1.7).sin().abs())
  })
}
