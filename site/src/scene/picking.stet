// Finds the coil that someone means. Leaflets are too small to handle, so one stands for its frond.
import ../rules/fern { Fern }
import ./geometry { Spot }
import ./pose { Tube }

// The uncovered stem or frond that's nearest to the spot, if any is within reach.
pub fn coil_near(fern: Fern, tubes: [Tube], spot: Spot, reach: F64) -> Int? {
  // A peg lies on top of everything else.
  if fern.pegs.last_where(id => is_on_peg(tubes[id], spot)) is some(peg) { return peg }

  var nearest: Int? = none, least_gap = reach
  for id, tube in tubes {
    if not fern.is_uncovered(id) or tube.foot.distance_to(spot) > extent(tube) + reach { continue }
    gap = gap_to(tube, spot)
    if gap < least_gap { (nearest, least_gap) = (some(id), gap) }
  }

  found = try nearest
  if fern.plant.is_leaflet(found) { try fern.plant.coils[found].parent } else { found }
}

fn is_on_peg(tube: Tube, spot: Spot) -> Bool {
  tube.grip().distance_to(spot) < 1.3 * tube.tool_size()
    or tube.peg_end().distance_to(spot) < 2.2 * tube.tool_size()
}

// No part of a tube is farther than this from its foot.
fn extent(tube: Tube) -> F64 { tube.reach() + 2.0 * tube.roll_radius() + tube.width }

// This is 0 anywhere on the tube, so where two overlap, the parent that's painted on top wins.
fn gap_to(tube: Tube, spot: Spot) -> F64 {
  var gap = tube.roll_center().distance_to(spot) - tube.roll_radius()
  for point in tube.seam(0.0) { gap = min(gap, point.distance_to(spot) - tube.width / 2.0) }
  max(gap, 0.0)
}

// A pin stays in a frond that's wound up again, and has to be within reach to be taken out.
pub fn can_choose(fern: Fern, id: Int) -> Bool {
  fern.holes.has(id) or (fern.is_uncovered(id) and not fern.plant.is_leaflet(id))
}

// The coil to choose after this one, or before it, going round at the ends.
pub fn next_coil(fern: Fern, from: Int?, is_forward: Bool) -> Int? {
  var choices = List.filled_by(fern.air.size, id => Int(id))
  choices.retain(id => can_choose(fern, id))
  start = from else return choices.first()
  if is_forward {
    choices.first_where(id => id > start) else choices.first()
  } else {
    choices.last_where(id => id < start) else choices.last()
  }
}
