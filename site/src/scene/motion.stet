// Air moves in whole units, and the paper follows it smoothly, with some bounce.
import ../rules/fern { Fern }
import ../rules/plant { Coil }
import ./pose { Stance }

pub type Motion {
  pub readonly seconds: F64 = 0.0,
  // How hard the child is blowing, from 0 to 1.
  pub readonly puff: F64 = 0.0,
  papers: List<Paper>,
}

type Paper { unrolled: F64, swing: F64 = 0.0, swing_speed: F64 = 0.0 }

pub fn Motion.new(fern: Fern) -> Motion {
  Motion { papers: fern.air.map(units => Paper { unrolled: F64(units) }) }
}

// Makes room for coils that were grown at `at`, or drops those that were snipped there, so that
// the rest of the paper goes on moving as it was. A cutting that's put back is open at once, unless
// its stem's paper has yet to get that far.
pub fn Motion.refit(edit self, fern: Fern, at: Size) {
  change = fern.air.size - @papers.size
  grown = List.filled(max(change, 0), Paper { unrolled: 0.0 })
  @papers = @papers[..at] + grown + @papers[at + max(-change, 0)..]
  for id in at..at + grown.size {
    if not @is_wound_in(fern.plant.coils[id]) { @papers[id].unrolled = F64(fern.air[id]) }
  }
}

// How far a parent is drawn unrolled before this side coil may stir.
fn clearance(coil: Coil) -> F64 { F64(coil.opening) + 0.5 }

fn Motion.is_wound_in(self, coil: Coil) -> Bool {
  coil.parent is some(parent) and @papers[parent].unrolled < clearance(coil)
}

// The paper lags behind the air, so it has to wait its turn too. Otherwise a quick leaflet could be
// drawn open inside its parent's roll.
pub fn Motion.follow(edit self, fern: Fern, seconds: F64, is_blowing: Bool) {
  @seconds += seconds
  @puff = approach(@puff, if is_blowing { 1.0 } else { 0.0 }, seconds)

  var least = List.filled(@papers.size, 0.0)
  for id, coil in reverse fern.plant.coils {
    var goal = max(F64(fern.air[id]), least[id])
    if @is_wound_in(coil) { goal = 0.0 }
    @papers[id].move_toward(goal, F64(coil.length), seconds)
    if coil.parent is some(parent) and @papers[id].unrolled > 0.0 {
      least[parent] = max(least[parent], clearance(coil))
    }
  }
}

// Covers most of the gap quickly, and does arrive.
fn approach(from: F64, to: F64, seconds: F64) -> F64 {
  gap = (to - from).abs()
  step = gap * (1.0 - (-9.0 * seconds).exp()) + 7.0 * seconds
  if step >= gap { to } else { from + step.copysign(to - from) }
}

fn Paper.move_toward(edit self, goal: F64, length: F64, seconds: F64) {
  next = approach(@unrolled, goal, seconds)
  @swing_speed -= 16.0 * (next - @unrolled) / (length * length.sqrt())
  @unrolled = next

  // The swing is a damped spring. A long frame would make it blow up, so it then runs slow instead.
  step = min(seconds, 0.04)
  @swing_speed -= (420.0 / length.sqrt() * @swing + 5.0 * @swing_speed) * step
  @swing += @swing_speed * step
}

// How each coil is drawn now. For someone who wants less motion, a calm fern only unrolls.
pub fn Motion.stances(self, fern: Fern, is_calm: Bool) -> List<Stance> {
  List.filled_by(@papers.size, id => {
    if is_calm { Stance { unrolled: @papers[id].unrolled } } else { @lively_stance(fern, id) }
  })
}

fn Motion.lively_stance(self, fern: Fern, id: Int) -> Stance {
  coil = fern.plant.coils[id]
  paper = @papers[id]
  breeze = 0.035 * (@seconds * 0.9 + F64(id) * 0.37).sin()
  sway = paper.swing * coil.form.bend.sign() + breeze
  if not fern.holes.has(id) or paper.unrolled < F64(coil.halfway()) {
    return Stance { unrolled: paper.unrolled, sway }
  }

  // The hole opens and shuts faster than frames are drawn, so this shows it at a speed that's seen.
  strength = if fern.reaches_mouth(id) { 0.35 + 0.65 * @puff } else { 0.35 }
  flutter = strength * (@seconds * 43.0 + F64(id)).sin()
  Stance {
    unrolled: min(paper.unrolled + 0.3 * flutter.abs(), F64(coil.length)),
    sway: sway + flutter / (4.0 + F64(coil.length) + coil.form.stalk) * 1.6,
  }
}
