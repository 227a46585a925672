// A frond toots as it becomes full, with its leaflets.
import ./fern { Fern }
import ./plant { Spring }

// In hertz. These are a pentatonic scale, so any order of colors makes a tune.
pub table pitch_of(spring: Spring) -> Int {
  :yellow => 659
  :green  => 587
  :blue   => 523
  :violet => 440
  :pink   => 392
}

// The weaker the spring, the higher its note.
claim every weak: Spring {
  every stiff: Spring {
    (weak.stiffness < stiff.stiffness) == (pitch_of(weak) > pitch_of(stiff))
  }
}

// The fronds that have tooted, or were full to begin with.
pub type Toots { spent: Set<Int> }

pub fn Toots.new(fern: Fern) -> Toots {
  var toots = Toots { spent: Set() }
  _ = toots.listen(fern)
  toots
}

// Gives the colors of the fronds that have just become full, each once.
pub fn Toots.listen(edit self, fern: Fern) -> List<Spring> {
  var springs = List<Spring>()
  for id, coil in fern.plant.coils {
    if coil.parent is none or fern.plant.is_leaflet(id) { continue }
    room = fern.plant.branch_capacity(id) - fern.branch_air(id)

    // A pinhole elsewhere may take a unit that the breath gives straight back, over and over.
    if room > fern.holes.size { _ = @spent.swap_remove(id) }
    if room == 0 and @spent.add(id) and not springs.has(coil.spring) { springs.push(coil.spring) }
  }

  springs
}
