// Paints what never moves: an evening sky, the sea, and a shore of black basalt columns.
import browser
import random
import ../scene/geometry { Bounds, Spot }
import ./brush { Pen, at_spot, dot, fill_shape, stroke, stroke_shape, trace_line }

const horizon = -5.0
const column_width = 7.0
const moon_radius = 3.4

// The mute button takes this many pixels at the right of the sky, with a margin.
const mute_room = 60.0

// `pixel` is the size of a screen pixel in the scene.
pub fn paint_scenery(pen: Pen, view: Bounds, pixel: F64) {
  paint_sky(pen, view)
  paint_stars(pen, view)
  moon_x = min(view.right * 0.72, view.right - mute_room * pixel - moon_radius)
  paint_moon(pen, moon_x, view.top * 0.82)
  paint_sea(pen, view)
  for row in 0..7 { paint_columns(pen, view, row) }
  paint_crack(pen)
}

fn paint_sky(pen: Pen, view: Bounds) {
  sky = pen.create_linear_gradient(0, view.top, 0, horizon)
  for (place, color) in [
    (0.0, "#0d1030"), (0.5, "#1f1d4e"), (0.8, "#472a63"), (0.94, "#9a4a6c"), (1.0, "#e58a6a"),
  ] {
    sky.add_color_stop(place, color)
  }

  pen.fill_style = sky
  pen.fill_rect(view.left, view.top, view.right - view.left, view.bottom - view.top)
}

fn paint_stars(pen: Pen, view: Bounds) {
  var rng = random.new(7)
  for _ in 0..140 {
    x = view.left + rng.float() * (view.right - view.left)
    height = rng.float().sqrt()
    dot(
      pen,
      x,
      view.top * height,
      0.05 + 0.1 * rng.float(),
      "rgb(255 244 224 / {0.7 * height * height})",
    )
  }
}

fn paint_moon(pen: Pen, x: F64, y: F64) {
  paint_glow(pen, x, y, 15.0, "255 236 200")
  dot(pen, x, y, moon_radius, "#fdf0d2")
  for (right, down, radius) in [(-1.1, -0.8, 0.75), (1.2, 0.5, 0.5), (-0.2, 1.7, 0.4)] {
    dot(pen, x + right, y + down, radius, "#ecdab8")
  }
}

fn paint_glow(pen: Pen, x: F64, y: F64, radius: F64, red_green_blue: Str) {
  glow = pen.create_radial_gradient(x, y, 0, x, y, radius)
  glow.add_color_stop(0, "rgb({red_green_blue} / 0.26)")
  glow.add_color_stop(0.45, "rgb({red_green_blue} / 0.07)")
  glow.add_color_stop(1, "rgb({red_green_blue} / 0)")
  pen.fill_style = glow
  pen.fill_rect(x - radius, y - radius, 2.0 * radius, 2.0 * radius)
}

fn paint_sea(pen: Pen, view: Bounds) {
  // Two volcanic islands lie on the horizon.
  fill_shape(pen, "M16 {horizon} q16 -2 23 -8.5 l2 .6 l2.5 -.8 q8 7 30 8.7 z", "#33214d")
  fill_shape(pen, "M-80 {horizon} q14 -1 22 -5 l3 .5 q7 3.5 20 4.5 z", "#462a58")

  water = pen.create_linear_gradient(0, horizon, 0, 12)
  water.add_color_stop(0, "#6b3d68")
  water.add_color_stop(1, "#15143a")
  pen.fill_style = water
  pen.fill_rect(view.left, horizon, view.right - view.left, view.bottom - horizon)

  var rng = random.new(3)
  for _ in 0..70 {
    start = Spot {
      x: view.left + rng.float() * (view.right - view.left),
      y: horizon + 0.4 + 11.0 * rng.float().powi(2),
    }

    trace_line(pen, [start, start.to_right(1.0 + 4.0 * rng.float())])
    stroke(pen, "#ffb08a30", 0.14)
  }
}

// Row 0 is the farthest. The shore slopes down to each side of the fern.
fn paint_columns(pen: Pen, view: Bounds, row: Int) {
  first = (view.left / column_width).to_int_clamped(-200, 0) - 2
  last = (view.right / column_width).to_int_clamped(0, 200) + 1
  for column in first..=last {
    var rng = random.stream(row, column + 1000)
    x = (F64(column) + F64(row % 2) / 2.0) * column_width
    slope = max(x.abs() - 27.0, 0.0)
    roughness = if slope == 0.0 and row < 2 { 0.3 } else { 1.9 }
    y = F64(row) * 2.7 + min(slope * 0.22, 9.0) + roughness * rng.float()
    paint_column(pen, x, y, 15.0 - F64(row) * 1.3 + 3.0 * rng.float())
  }
}

// A column has six sides, of which two face us.
fn paint_column(pen: Pen, x: F64, y: F64, lightness: F64) {
  half = column_width / 2.0
  fill_shape(
    pen,
    "M{x - half} {y} h{column_width} v30 h{-column_width} z",
    "hsl(250 18% {lightness * 0.3}%)",
  )
  fill_shape(pen, "M{x} {y} h{half} v30 h{-half} z", "hsl(250 16% {lightness * 0.52}%)")
  top = "M{x - half} {y - 0.6} l{half} -.9 l{half} .9 v1.2 l{-half} .9 l{-half} -.9 z"
  fill_shape(pen, top, "hsl(255 13% {lightness}%)")
  stroke_shape(pen, top, "hsl(285 14% {lightness * 1.5}%)", 0.1)
}

// The fern grows out of this.
fn paint_crack(pen: Pen) {
  paint_glow(pen, 0.0, 0.0, 16.0, "255 150 110")
  crack = "M-7 .3 l2.6 -.7 l2 -.4 l2.6 .2 l2.6 -.2 l1.8 .6 l2.6 .3 l-2.8 .6 l-2 .6 l-2.6 -.2 l-2.6 .2 l-1.6 -.6 z"
  stroke_shape(pen, crack, "#ff8a5a70", 0.25)
  fill_shape(pen, crack, "#060409")
}

// These lie in front of the fern, and hide where its stems go into the rock.
pub fn paint_stones(pen: Pen) {
  for (x, y, scale) in [(-2.7, 0.9, 1.0), (2.7, 0.9, 1.1), (-0.1, 1.3, 1.15), (5.2, 1.3, 0.5)] {
    at_spot(pen, Spot { x, y }, scale, () => {
      fill_shape(pen, "M-2 0 l.4 -1.3 l1.5 -.7 l1.6 .6 l.5 1.4 l-1.9 .4 z", "#100d15")
      fill_shape(pen, "M-1.6 -1.3 l1.5 -.7 l1.6 .6 l-1.3 .6 z", "#3a303d")
      fill_shape(pen, "M1.5 -1.4 l.5 1.4 l-1.9 .4 l.1 -1.2 z", "#1e1923")
    })
  }
}
