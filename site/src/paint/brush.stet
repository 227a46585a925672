// Small helpers for painting on a canvas.
import browser
import math { tau }
import ../scene/geometry { Spot }

pub type Pen = CanvasRenderingContext2D

pub fn trace_line(pen: Pen, points: [Spot]) {
  pen.begin_path()
  for point in points { pen.line_to(point.x, point.y) }
}

pub fn add_polygon(pen: Pen, corners: [Spot]) {
  for i, corner in corners {
    if i == 0 { pen.move_to(corner.x, corner.y) } else { pen.line_to(corner.x, corner.y) }
  }
}

pub fn stroke(pen: Pen, color: Str, width: F64) {
  pen.stroke_style = color
  pen.line_width = width
  pen.stroke()
}

pub fn fill(pen: Pen, color: Str) {
  pen.fill_style = color
  pen.fill()
}

pub fn dot(pen: Pen, x: F64, y: F64, radius: F64, color: Str) {
  pen.begin_path()
  pen.arc(x, y, radius, 0, tau)
  fill(pen, color)
}

// Paints a small picture that has its own origin, where up is the way that the spot faces.
pub fn at_spot(pen: Pen, spot: Spot, scale: F64, paint: fn()) {
  pen.save()
  pen.translate(spot.x, spot.y)
  pen.rotate(spot.heading)
  pen.scale(scale, scale)
  paint()
  pen.restore()
}
