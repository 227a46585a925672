import ./beat { play_beat }
import ./history { History }
import ./moves { Move, Part, make_move, parts_of }
import ./samples { fill, gauges, largest_shape }
import ./shape { BudNumber, FrondSize, stems_of }

fn with_frond(fern: Fern, bud: BudNumber, size: FrondSize, spring: Spring) -> Fern {
  grow_frond(fern, 0, Frond { bud, size, spring }).fern
}

fn on_bud(fern: Fern, bud: BudNumber) -> Size {
  coil_at(fern.plant, Site { place: :middle, bud }) else panic("that bud is empty")
}

fn rest(edit fern: Fern, sealed: Int) {
  while play_beat(edit fern, 0, false) { expect fern.branch_air(0) == sealed }
}

test "growing, painting and snipping behind a peg keep its count, with the fronds on any buds" {
  (yellow, pink, blue) = each((0, 1, 2), (11, 0, 5), (4, 11, 0), (10, 9, 11))
  var fern = with_frond(with_frond(seedling(), yellow, :large, :yellow), pink, :small, :pink)
  expect gauges(fern) == "yellow 0/50, green 0/40, pink 0/18"
  for _ in 0..90 { _ = fern.blow() }
  expect gauges(fern) == "yellow 50/50, green 40/40, pink 0/18"
  fill(edit fern)

  fern.pinch(0)
  fern = with_frond(fern, blue, :medium, :blue)
  rest(edit fern, 108)
  expect gauges(fern) == "yellow 50/50, green 40/40, blue 18/34, pink 0/18"

  fern = paint(fern, on_bud(fern, yellow), :violet).fern
  rest(edit fern, 108)
  expect gauges(fern) == "green 40/40, blue 34/34, violet 34/50, pink 0/18"

  expect snip(fern, on_bud(fern, yellow)) fails :holds_pinched_air
  fern = snip(fern, on_bud(fern, pink)).fern
  expect fern.branch_air(0) == 108
  fern.prick(on_bud(fern, yellow))
  fern.release(0)
  fern = snip(fern, on_bud(fern, yellow)).fern
  expect gauges(fern) == "green 40/40, blue 34/34" and fern.holes.is_empty()
}

test "a frond on a top bud waits for its stem, and then fills before the stem goes on" {
  (bud, units_to_pass) = each((10, 33), (11, 36))
  var fern = with_frond(paint(seedling(), 0, :pink).fern, bud, :large, :yellow)
  for _ in 0..units_to_pass { expect fern.blow() == 0 }
  for _ in 0..50 { expect fern.blow() != 0 }
  expect gauges(fern) == "yellow 50/50, pink {units_to_pass}/40"
}

test "the largest fern holds 1,920 units, and has no room for more" {
  fern = Fern(plant_of(largest_shape()))
  expect fern.plant.capacity() == 1920
  expect grow_stem(fern, :blue) fails :no_room_for_stem
  expect with_frond(fern, 3, :small, :blue) fails :bud_taken
}

test "a breath fills the smallest fern and the largest in eight seconds" {
  var play = play_with(each(seedling(), Fern(plant_of(largest_shape()))))
  play.advance(7.7, true)
  expect play.fern.air.sum() < play.fern.plant.capacity()
  play.advance(0.31, true)
  expect play.fern.air.sum() == play.fern.plant.capacity()
}

test "the last stem can't be snipped, and nor can a branch with a peg in it" {
  var fern = with_frond(seedling(), 0, :small, :pink)
  expect snip(fern, 0) fails :last_stem
  fern = grow_stem(fern, :pink).fern
  for _ in 0..3 { _ = fern.blow() }
  fern.pinch(1)
  expect snip(fern, 0) fails :has_peg
  expect snip(fern, 1) fails :has_peg
}

fn empty_part(site: Site, spring: Spring, holds: Int, coils: Int) -> Part {
  Part { site, spring, holds, air: List.filled(coils, 0), has_peg: false, has_pin: false }
}

// A plain model of building, written from README.md. It gives the parts after a move, which are the
// same if it's refused.
fn modeled(take parts: List<Part>, move: Move) -> List<Part> {
  stems = parts.filter(it => it.site.bud is none)
  match move {
    :stem(spring) => {
      place =
        Place.all.first_where(it => not stems.any(stem => stem.site.place == it)) else return parts
      parts.push(empty_part(Site { place }, spring, 40, 1))
    }
    :frond(pick, frond) => {
      site = Site { ..stems[pick % stems.size].site, bud: frond.bud }
      (holds, coils) = [(18, 5), (34, 9), (50, 13)][Int(frond.size)]
      if parts.all(it => it.site != site) {
        parts.push(empty_part(site, frond.spring, holds, coils))
      }
    }
    :paint(pick, spring) => parts[pick % parts.size].spring = spring
    :snip(pick) => {
      cut = copy parts[pick % parts.size]
      family = parts.filter(it => it.site.place == cut.site.place)
      branch = if cut.site.bud is none { family } else { [cut] }
      is_refused = branch.any(it => it.has_peg)
        or (family[0].has_peg and cut.air.sum() > 0)
        or (cut.site.bud is none and stems.size == 1)
      if not is_refused { parts.retain(it => not branch.has(it)) }
    }
    :tool(_, _) | :blow(_) | :rest(_) => {}
  }

  parts.sorted_by(it => (Int(it.site.place), it.site.bud else -1))
}

test "any building matches the model, and gives just the plant that its shape describes" (
  fronds: [Frond; 3],
  moves: [Move; 24],
) {
  var play = play_with(seedling()), history = History()
  start = fronds.map(frond => Move.frond(0, frond)) + [Move.blow(6)]
  for move in start + moves {
    expected = modeled(parts_of(play.fern), move)
    make_move(edit play, edit history, move) catch _ {}
    if move is :tool(_, _) | :blow(_) | :rest(_) { continue }
    expect parts_of(play.fern) == expected
    expect plant_of(stems_of(play.fern.plant)) == play.fern.plant
  }
}
