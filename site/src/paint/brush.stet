// Small helpers for painting on a canvas.
import browser
import math { tau }
import ../scene/geometry { Camera, Spot }

pub type Pen = CanvasRenderingContext2D

pub fn trace_line(pen: Pen, points: [Spot]) {
  pen.begin_path()
  for point in points { pen.line_to(point.x, point.y) }
}

pub fn add_polygon(pen: Pen, corners: [Spot]) {
  for i, corner in corners {
    if i == 0 { pen.move_to(corner.x, corner.y) } else { pen.line_to(corner.x, corner.y) }
  }
}

pub fn stroke(pen: Pen, color: Str, width: F64) {
  pen.stroke_style = color
  pen.line_width = width
  pen.stroke()
}

pub fn fill(pen: Pen, color: Str) {
  pen.fill_style = color
  pen.fill()
}

// A shape is written as an SVG path is.
pub fn fill_shape(pen: Pen, shape: Str, color: Str) {
  pen.fill_style = color
  pen.fill(Path2D(shape))
}

pub fn stroke_shape(pen: Pen, shape: Str, color: Str, width: F64) {
  pen.stroke_style = color
  pen.line_width = width
  pen.stroke(Path2D(shape))
}

pub fn dot(pen: Pen, x: F64, y: F64, radius: F64, color: Str) {
  pen.begin_path()
  pen.arc(x, y, radius, 0, tau)
  fill(pen, color)
}

// Writes a few characters, 13 units high, centered on the origin.
pub fn write(pen: Pen, text: Str, color: Str) {
  pen.font = "bold 13px system-ui, sans-serif"
  pen.text_align = :center
  pen.fill_style = color
  pen.fill_text(text, 0, 4.6)
}

// Paints a small picture that has its own origin, where up is the way that the spot faces.
pub fn at_spot(pen: Pen, spot: Spot, scale: F64, paint: fn()) {
  pen.save()
  pen.translate(spot.x, spot.y)
  pen.rotate(spot.heading)
  pen.scale(scale, scale)
  paint()
  pen.restore()
}

// Wipes a canvas, gives it the screen's own pixels, and sets its pen to the scene's units.
pub fn prepare(pen: Pen, camera: Camera) {
  ratio = min(window.device_pixel_ratio, 2.0)
  width = (camera.width * ratio).to_int_clamped(1, 8192)
  height = (camera.height * ratio).to_int_clamped(1, 8192)
  canvas = pen.canvas
  if canvas.width != width { canvas.width = width }
  if canvas.height != height { canvas.height = height }

  pen.reset_transform()
  pen.clear_rect(0, 0, width, height)
  pen.translate(camera.root_x * ratio, camera.root_y * ratio)
  pen.scale(camera.zoom * ratio, camera.zoom * ratio)
  pen.line_cap = :round
  pen.line_join = :round
}
