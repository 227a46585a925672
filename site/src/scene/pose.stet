// Works out where every tube lies, from how far each one is unrolled.
import math { pi, tau }
import ../rules/plant { Coil, Plant }
import ./geometry { Bounds, Spot }

// What moves in a coil. `sway` is added to the bend that it has at rest.
pub data Stance { unrolled: F64 = 0.0, sway: F64 = 0.0 }

// A coil in its place: an arc that's open, and then a spiral that's still rolled.
pub data Tube {
  foot: Spot,
  curvature: F64,
  // The length in the scene of one of this coil's units.
  scale: F64,
  stalk: F64,
  width: F64,
  // These two are in the coil's units, and add up to its length.
  unrolled: F64,
  rolled: F64,
  // This is 1 if it rolls up to the right, and -1 if to the left.
  curl: F64,
  // This is 1 once it's out of its parent's roll, and falls toward 0 as it's wound in.
  emerged: F64,
}

// The place on the open part that this many units of air would reach.
pub fn Tube.at(self, units: F64) -> Spot { @foot.along_arc(@stalk + units * @scale, @curvature) }

pub fn Tube.tip(self) -> Spot { @at(@unrolled) }

// Where a peg grips it. The peg lies across the tube, with its handles away from the roll.
pub fn Tube.grip(self) -> Spot {
  @foot.along_arc(@stalk * 0.75, @curvature).turned(-@curl * pi / 2.0)
}

// Pegs and pins are drawn larger on a wider tube.
pub fn Tube.tool_size(self) -> F64 { 0.6 + @width * 0.32 }

pub fn Tube.peg_end(self) -> Spot { @grip().ahead(3.2 * @tool_size()) }

// The length of the open part, with its stalk.
pub fn Tube.reach(self) -> F64 { @stalk + @unrolled * @scale }

// A tube tapers toward its far end. It's also pressed flat where it meets the roll, and all along
// if it has no air.
fn Tube.width_at(self, distance: F64) -> F64 {
  round = @width * (1.0 - 0.5 * distance / (@reach() + @rolled * @scale))
  flat = @width * 0.45
  swell = min(min(@unrolled / 2.0, (@reach() - distance) / (@width * 1.5)), 1.0)
  flat + (round - flat) * swell
}

// A point on the open part, this far from the foot. `across` goes from -1 on the left edge to 1.
pub fn Tube.skin(self, distance: F64, across: F64) -> Spot {
  within = distance.clamp(0.0, @reach())
  @foot.along_arc(within, @curvature).to_right(across * @width_at(within) / 2.0)
}

// Evenly spaced points from the foot to the end of the open part.
pub fn Tube.seam(self, across: F64) -> List<Spot> {
  reach = @reach()
  pieces = (reach / 1.2).ceil().to_int_clamped(1, 100)
  List.filled_by(pieces + 1, i => @skin(reach * F64(i) / F64(pieces), across))
}

// The distance from one turn of the roll to the next.
pub fn Tube.pitch(self) -> F64 { @width * 0.7 }

fn Tube.core(self) -> F64 { @width * 0.25 }

// The roll's radius when this many units are wound on it. Its area grows with their length.
fn Tube.radius_for(self, units: F64) -> F64 {
  (@core() * @core() + @pitch() * max(units, 0.0) * @scale / pi).sqrt()
}

pub fn Tube.roll_radius(self) -> F64 { @radius_for(@rolled) }

pub fn Tube.roll_center(self) -> Spot { @tip().to_right(@curl * @roll_radius()) }

// The angle that the roll turns through in its outermost units.
fn Tube.turn_over(self, units: F64) -> F64 {
  tau * (@roll_radius() - @radius_for(@rolled - units)) / @pitch()
}

fn Tube.on_roll(self, center: Spot, angle: F64) -> Spot {
  center.turned(@curl * angle).to_right(-@curl * (@roll_radius() - @pitch() * angle / tau))
}

// Points along the roll, from the outside in.
pub fn Tube.spiral(self) -> List<Spot> {
  center = @roll_center()
  turn = @turn_over(@rolled)
  pieces = (turn * (1.5 + @roll_radius())).ceil().to_int_clamped(1, 200)
  List.filled_by(pieces + 1, i => @on_roll(center, turn * F64(i) / F64(pieces)))
}

// Where a side coil is joined, and how far it has emerged. A covered one rides the roll as a bud.
pub fn Tube.joint(self, opening: Int) -> (Spot, F64) {
  place = F64(opening) + 0.25
  depth = place - @unrolled
  if depth <= 0.0 { return (@at(place), 1.0) }
  (@on_roll(@roll_center(), @turn_over(depth)), 0.45 + 0.55 / (1.0 + depth))
}

fn tube_of(coil: Coil, stance: Stance, joint: Spot, emerged: F64) -> Tube {
  form = coil.form
  scale = form.scale * emerged
  Tube {
    foot: joint.turned(form.lean),
    curvature: (form.bend + stance.sway) / ((form.stalk + F64(coil.length)) * scale),
    scale,
    stalk: form.stalk * scale,
    width: form.width * scale,
    unrolled: stance.unrolled,
    rolled: F64(coil.length) - stance.unrolled,
    curl: if form.bend < 0.0 { -1.0 } else { 1.0 },
    emerged,
  }
}

// Gives a tube for each coil, in the same order.
pub fn pose(plant: Plant, stances: [Stance]) -> List<Tube> {
  var tubes = List<Tube>()
  for id, coil in plant.coils {
    if coil.parent is some(parent) {
      (joint, emerged) = tubes[parent].joint(coil.opening)
      tubes.push(tube_of(coil, stances[id], joint, emerged * tubes[parent].emerged))
    } else {
      tubes.push(tube_of(coil, stances[id], Spot { x: coil.form.lean * 3.0, y: 0.0 }, 1.0))
    }
  }

  tubes
}

pub fn open_pose(plant: Plant) -> List<Tube> {
  pose(plant, plant.coils.map(coil => Stance { unrolled: F64(coil.length) }))
}

// Where the tubes would lie if they were all open, and swayed as they do now. What's open of a tube
// lies just along this.
pub fn swaying_open_pose(plant: Plant, stances: [Stance]) -> List<Tube> {
  pose(plant, List.filled_by(stances.size, id => {
    Stance { ..stances[id], unrolled: F64(plant.coils[id].length) }
  }))
}

// Widens the bounds to hold every tip, with its feathers.
pub fn room_for(tubes: [Tube], take bounds: Bounds) -> Bounds {
  for tube in tubes { bounds.include(tube.tip(), 3.5 + 1.5 * tube.width) }
  bounds
}
