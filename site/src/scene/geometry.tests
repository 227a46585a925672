import math { pi }

test "a quarter turn to the right ends up and to the right" {
  end = Spot { x: 0.0, y: 0.0 }.along_arc(pi, 0.5)
  expect end.distance_to(Spot { x: 2.0, y: -2.0 }) < 0.0001
  expect end.heading.is_near(pi / 2.0, 0.0001)
}

test "a camera centers its bounds and stands them on the bottom edge" {
  bounds = Bounds { left: -10.0, top: -15.0, right: 30.0, bottom: 5.0 }
  expect Camera(bounds, 400.0, 600.0).spot_at(0.0, 600.0) == Spot { x: -10.0, y: 5.0 }
  expect Camera(bounds, 900.0, 100.0).spot_at(450.0, 0.0) == Spot { x: 10.0, y: -15.0 }
}
