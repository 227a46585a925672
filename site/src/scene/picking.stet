// Finds the coil that someone means. Leaflets are too small to handle, so one stands for its frond.
import ../rules/fern { Fern }
import ./geometry { Spot }
import ./marks { marks_on }
import ./pose { Tube }

// The coil of the tool, or the uncovered stem or frond, that's nearest to the spot, if any is
// within reach. `pixel` is the size of a screen pixel in the scene.
pub fn coil_near(fern: Fern, tubes: [Tube], spot: Spot, reach: F64, pixel: F64) -> Int? {
  var nearest: Int? = none, least_gap = reach

  // A tie goes to the first, and the tools are painted on top of everything else.
  for _, mark in reverse marks_on(fern, tubes, pixel) {
    gap = mark.gap_to(spot)
    if gap < least_gap { (nearest, least_gap) = (some(mark.coil), gap) }
  }

  for id, tube in tubes {
    if not fern.is_uncovered(id) or tube.foot.distance_to(spot) > extent(tube) + reach { continue }
    gap = gap_to(tube, spot)
    if gap < least_gap { (nearest, least_gap) = (some(id), gap) }
  }

  found = try nearest
  if fern.plant.is_leaflet(found) { try fern.plant.coils[found].parent } else { found }
}

// No part of a tube is farther than this from its foot.
fn extent(tube: Tube) -> F64 { tube.reach() + 2.0 * tube.roll_radius() + tube.width }

// This is 0 anywhere on the tube, so where two overlap, the parent that's painted on top wins.
fn gap_to(tube: Tube, spot: Spot) -> F64 {
  var gap = tube.roll_center().distance_to(spot) - tube.roll_radius()
  for point in tube.seam(0.0) { gap = min(gap, point.distance_to(spot) - tube.width / 2.0) }
  max(gap, 0.0)
}

// A pin stays in a frond that's wound up again, and has to be within reach to be taken out.
pub fn can_choose(fern: Fern, id: Int) -> Bool {
  fern.holes.has(id) or (fern.is_uncovered(id) and not fern.plant.is_leaflet(id))
}

// The coil to choose after this one, or before it, going round at the ends.
pub fn next_coil(fern: Fern, from: Int?, is_forward: Bool) -> Int? {
  var choices = List.filled_by(fern.air.size, id => Int(id))
  choices.retain(id => can_choose(fern, id))
  start = from else return choices.first()
  if is_forward {
    choices.first_where(id => id > start) else choices.first()
  } else {
    choices.last_where(id => id < start) else choices.last()
  }
}
