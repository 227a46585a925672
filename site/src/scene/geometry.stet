// The scene is measured in the lengths that one unit of air unrolls. The fern is rooted at (0, 0),
// and y runs downward.

// A place and a direction. A heading of 0 points straight up, and headings turn clockwise.
pub data Spot { x: F64, y: F64, heading: F64 = 0.0 }

pub fn Spot.ahead(self, distance: F64) -> Spot {
  Spot { ..self, x: @x + distance * @heading.sin(), y: @y - distance * @heading.cos() }
}

pub fn Spot.to_right(self, distance: F64) -> Spot {
  Spot { ..self, x: @x + distance * @heading.cos(), y: @y + distance * @heading.sin() }
}

pub fn Spot.turned(self, angle: F64) -> Spot { Spot { ..self, heading: @heading + angle } }

// Follows an arc that turns by `curvature` radians for each unit of distance.
pub fn Spot.along_arc(self, distance: F64, curvature: F64) -> Spot {
  half_turn = distance * curvature / 2.0
  chord = if half_turn.abs() < 0.0001 { distance } else { distance * half_turn.sin() / half_turn }
  @turned(half_turn).ahead(chord).turned(half_turn)
}

pub fn Spot.distance_to(self, other: Spot) -> F64 { (@x - other.x).hypot(@y - other.y) }

pub data Bounds { left: F64, top: F64, right: F64, bottom: F64 }

pub fn Bounds.include(edit self, spot: Spot, margin: F64) {
  @left = min(@left, spot.x - margin)
  @top = min(@top, spot.y - margin)
  @right = max(@right, spot.x + margin)
  @bottom = max(@bottom, spot.y + margin)
}

// How the scene is placed on a canvas. All but `zoom` are in CSS pixels.
pub data Camera { width: F64, height: F64, root_x: F64, root_y: F64, zoom: F64 }

// Shows all of the bounds, centered, and as low on the canvas as they'll go.
pub fn Camera.new(bounds: Bounds, width: F64, height: F64) -> Camera {
  zoom = min(width / (bounds.right - bounds.left), height / (bounds.bottom - bounds.top))
  root_x = (width - zoom * (bounds.left + bounds.right)) / 2.0
  Camera { width, height, root_x, root_y: height - zoom * bounds.bottom, zoom }
}

// The size of a screen pixel in the scene.
pub fn Camera.pixel(self) -> F64 { 1.0 / @zoom }

pub fn Camera.spot_at(self, x: F64, y: F64) -> Spot {
  Spot { x: (x - @root_x) / @zoom, y: (y - @root_y) / @zoom }
}

// All of the scene that's on the canvas.
pub fn Camera.in_view(self) -> Bounds {
  (start, end) = (@spot_at(0.0, 0.0), @spot_at(@width, @height))
  Bounds { left: start.x, top: start.y, right: end.x, bottom: end.y }
}
