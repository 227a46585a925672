// Paints what a trick asks for: stars to touch, and sleepers to leave curled.
import browser
import math { pi }
import ../rules/fern { Fern }
import ../rules/plant { Plant }
import ../rules/tricks { Goal }
import ../scene/geometry { Spot }
import ../scene/marks { snore_spot }
import ../scene/pose { Tube }
import ./blowers { dye_of }
import ./brush { Pen, at_spot, dot, fill, stroke, trace_line, write }

// `tubes` is the plant as it is when it's fully open.
pub fn paint_guides(pen: Pen, plant: Plant, goals: [Goal], tubes: [Tube]) {
  for goal in goals {
    if goal.wish == :asleep { continue }
    coil = plant.coils[goal.coil]
    for units in -2..(if goal.wish == :halfway { coil.halfway() } else { coil.length }) {
      spot = tubes[goal.coil].at(F64(units))
      dot(pen, spot.x, spot.y, 0.14, dye_of(coil.spring).paper)
    }
  }

  for spot in tubes[0].seam(0.0) { dot(pen, spot.x, spot.y, 0.14, "#ffffff60") }
}

// A star waits where its frond would reach in `open_tubes`, but a "zzz" follows its frond about.
pub fn paint_goals(
  pen: Pen,
  fern: Fern,
  goals: [Goal],
  tubes: [Tube],
  open_tubes: [Tube],
  seconds: F64,
) {
  plant = fern.plant
  for goal in goals {
    tube = open_tubes[goal.coil]
    match goal.wish {
      :open => paint_star(pen, tube.tip().ahead(2.2), goal.is_met, seconds)
      :halfway =>
        paint_star(pen, tube.at(F64(plant.coils[goal.coil].halfway()) + 2.2), goal.is_met, seconds)
      :asleep => paint_snore(pen, snore_spot(fern, tubes, goal.coil), goal.is_met, seconds)
      :free => {}
    }
  }
}

fn paint_star(pen: Pen, place: Spot, is_lit: Bool, seconds: F64) {
  center = Spot { ..place, heading: 0.2 * (seconds * 1.5 + place.x).sin() }
  if is_lit {
    for radius in [2.2, 3.0] { dot(pen, center.x, center.y, radius, "#ffd84d24") }
  }

  trace_line(
    pen,
    List.filled_by(
      10,
      i => center.turned(F64(i) * pi / 5.0).ahead(if i % 2 == 0 { 1.6 } else { 0.75 }),
    ),
  )
  pen.close_path()
  fill(pen, if is_lit { "#ffd84d" } else { "#14122bb0" })
  stroke(pen, "#ffd84d", 0.18)
}

fn paint_snore(pen: Pen, place: Spot, is_asleep: Bool, seconds: F64) {
  at_spot(pen, Spot { x: place.x, y: place.y - 0.6 + 0.25 * (seconds * 1.8).sin() }, 0.1, () => {
    dot(pen, 0.0, 0.0, 16.0, if is_asleep { "#4a4585" } else { "#d92638" })
    stroke(pen, "#fff3df", 1.0)
    write(pen, if is_asleep { "zzz" } else { "!" }, "#fff3df")
  })
}
