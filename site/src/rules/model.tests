// A slow, plain fern, written from README.md. It settles what the claims leave open, such as which
// of two equal springs moves, and must share no code with the real one.
import ./fern { Fern }
import ./plant { Coil }

type Model { coils: List<Coil>, air: List<Int>, pegs: List<Int>, holes: List<Int> }

// The air that each coil should have after this beat.
pub fn air_after_beat(fern: Fern, number: Int, is_blowing: Bool) -> List<Int> {
  var model = Model { coils: fern.plant.coils, air: fern.air, pegs: fern.pegs, holes: fern.holes }
  if is_blowing {
    if model.takers(none).first() is some(id) { model.air[id] += 1 }
  } else if model.givers(none).first() is some(id) {
    model.air[id] -= 1
  }

  for peg in fern.pegs { model.settle(peg) }
  if number % 6 == 0 {
    for hole in fern.holes { model.leak(hole) }
  }

  model.air
}

fn Model.settle(edit self, peg: Int) {
  (takers, givers) = (@takers(peg), @givers(peg))
  for taker in takers {
    if @rank(taker) > @rank(takers[0]) { return }
    for giver in givers {
      if @rank(giver) <= @rank(taker) or @would_be_covered(taker, giver) { continue }
      @air[giver] -= 1
      @air[taker] += 1
      return
    }
  }
}

fn Model.leak(edit self, hole: Int) {
  if not @is_past_hole(hole) { return }
  givers = @givers(@chamber(hole))
  beyond = givers.filter(id => @way_down(id).has(hole) and @is_robbed(id))
  if (beyond + givers).first() is some(id) { @air[id] -= 1 }
}

// The coils in a chamber that could open: weakest first, then emptiest, then by number.
fn Model.takers(self, peg: Int?) -> List<Int> {
  @members(peg)
    .filter(id => @is_uncovered(id) and @air[id] < @coils[id].length and not @is_robbed(id))
    .sorted_by(id => (@rank(id), @fullness(id)))
}

// The coils in a chamber that could close: stiffest first, then fullest, then by number.
fn Model.givers(self, peg: Int?) -> List<Int> {
  in_the_way = @ids().filter(id => @air[id] > 0 or @pegs.has(id))
  @members(peg)
    .filter(id => @air[id] > 0 and not in_the_way.any(side => @would_be_covered(side, id)))
    .sorted_by(id => (-@rank(id), -@fullness(id)))
}

fn Model.ids(self) -> List<Int> { List.filled_by(@coils.size, id => Int(id)) }

fn Model.members(self, peg: Int?) -> List<Int> { @ids().filter(id => @chamber(id) == peg) }

fn Model.chamber(self, id: Int) -> Int? { @way_down(id).first_where(it => @pegs.has(it)) }

// A coil, its parent, and so on down to a peg or the rock.
fn Model.way_down(self, id: Int) -> List<Int> {
  if not @pegs.has(id) and @coils[id].parent is some(parent) { return [id] + @way_down(parent) }
  [id]
}

fn Model.rank(self, id: Int) -> Int { Int(@coils[id].spring) }

// This is exact, since every length up to 8 divides 840.
fn Model.fullness(self, id: Int) -> Int { @air[id] * 840 / @coils[id].length }

fn Model.is_uncovered(self, id: Int) -> Bool {
  parent = @coils[id].parent else return true
  @air[parent] > @coils[id].opening
}

fn Model.would_be_covered(self, side: Int, stem: Int) -> Bool {
  @coils[side].parent == stem and @air[stem] - 1 <= @coils[side].opening
}

fn Model.is_past_hole(self, id: Int) -> Bool { @holes.has(id) and 2 * @air[id] > @coils[id].length }

// Whether air would pass a pinhole on its way to this coil's roll.
fn Model.is_robbed(self, id: Int) -> Bool {
  way = @way_down(id)
  for step in 1..way.size {
    (side, stem) = (way[step - 1], way[step])
    if @holes.has(stem) and 2 * (@coils[side].opening + 1) > @coils[stem].length { return true }
  }

  @is_past_hole(id)
}
