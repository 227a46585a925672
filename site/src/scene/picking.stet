// Finds the coil that someone means. Leaflets are too small to handle, so one stands for its frond.
import ../rules/fern { Fern }
import ./geometry { Spot }
import ./marks { marks_on }
import ./pose { Tube }

// The coil of the tool, or the uncovered stem or frond, that's nearest to the spot, if any is
// within reach. `pixel` is the size of a screen pixel in the scene.
pub fn coil_near(fern: Fern, tubes: [Tube], spot: Spot, reach: F64, pixel: F64) -> Int? {
  var nearest: Int? = none, least_gap = reach

  // A tie goes to the first, and the tools are painted on top of everything else.
  for _, mark in reverse marks_on(fern, tubes, pixel) {
    gap = mark.gap_to(spot)
    if gap < least_gap { (nearest, least_gap) = (some(mark.coil), gap) }
  }

  on_tube = nearest_tube(tubes, spot, least_gap, id => fern.is_uncovered(id))
  handle_of(fern, try (on_tube?.0 else nearest))
}

// Like `coil_near`, but for building, where a frond that's wound up can be picked too, either on
// its stem's roll or by its outline. `open_tubes` is the plant as it is when it's fully open.
pub fn part_near(
  fern: Fern,
  tubes: [Tube],
  open_tubes: [Tube],
  spot: Spot,
  reach: F64,
  pixel: F64,
) -> Int? {
  if coil_near(fern, tubes, spot, pixel, pixel) is some(id) { return id }
  drawn = nearest_tube(tubes, spot, reach, id => not fern.plant.is_leaflet(id) or fern.air[id] > 0)
  outlined = nearest_tube(open_tubes, spot, drawn?.1 else reach, _ => true)
  handle_of(fern, try (outlined else drawn)?.0)
}

// Gives its number, and how far it is from the spot.
fn nearest_tube(
  tubes: [Tube],
  spot: Spot,
  reach: F64,
  is_candidate: fn(Int) -> Bool,
) -> (Int, F64)? {
  var nearest: (Int, F64)? = none
  for id, tube in tubes {
    if not is_candidate(id) or tube.foot.distance_to(spot) > extent(tube) + reach { continue }
    gap = gap_to(tube, spot)
    if gap < (nearest?.1 else reach) { nearest = (id, gap) }
  }

  nearest
}

fn handle_of(fern: Fern, id: Int) -> Int? {
  if fern.plant.is_leaflet(id) { try fern.plant.coils[id].parent } else { id }
}

// No part of a tube is farther than this from its foot.
fn extent(tube: Tube) -> F64 { tube.reach() + 2.0 * tube.roll_radius() + tube.width }

// This is 0 anywhere on the tube, so where two overlap, the parent that's painted on top wins.
fn gap_to(tube: Tube, spot: Spot) -> F64 {
  var gap = tube.roll_center().distance_to(spot) - tube.roll_radius()
  for point in tube.seam(0.0) { gap = min(gap, point.distance_to(spot) - tube.width / 2.0) }
  max(gap, 0.0)
}

// A pin stays in a frond that's wound up again, and has to be within reach to be taken out.
pub fn can_choose(fern: Fern, id: Int) -> Bool {
  fern.holes.has(id) or (fern.is_uncovered(id) and not fern.plant.is_leaflet(id))
}

// The coil to choose after this one, or before it, going round at the ends.
pub fn next_coil(fern: Fern, from: Int?, is_forward: Bool) -> Int? {
  var choices = List.filled_by(fern.air.size, id => Int(id))
  choices.retain(id => can_choose(fern, id))
  start = from else return choices.first()
  if is_forward {
    choices.first_where(id => id > start) else choices.first()
  } else {
    choices.last_where(id => id < start) else choices.last()
  }
}
