import ./beat { play_beat }
import ./history { History }
import ./play { Tool }
import ./samples { Small, fill, gauges, largest_shape }
import ./shape { BudNumber, FrondSize, site_of, stems_of }

fn with_frond(fern: Fern, bud: BudNumber, size: FrondSize, spring: Spring) -> Fern {
  grow_frond(fern, 0, Frond { bud, size, spring }).fern
}

fn on_bud(fern: Fern, bud: BudNumber) -> Size {
  coil_at(fern.plant, Site { place: :middle, bud }) else panic("that bud is empty")
}

fn rest(edit fern: Fern, sealed: Int) {
  while play_beat(edit fern, 0, false) { expect fern.branch_air(0) == sealed }
}

test "the ticket's cases 1, 2, 3 and 5, with the fronds on any buds" {
  (yellow, pink, blue) = each((0, 1, 2), (11, 0, 5), (4, 11, 0), (10, 9, 11))
  var fern = with_frond(with_frond(seedling(), yellow, :large, :yellow), pink, :small, :pink)
  expect gauges(fern) == "yellow 0/50, green 0/40, pink 0/18"
  for _ in 0..90 { _ = fern.blow() }
  expect gauges(fern) == "yellow 50/50, green 40/40, pink 0/18"
  fill(edit fern)

  fern.pinch(0)
  fern = with_frond(fern, blue, :medium, :blue)
  rest(edit fern, 108)
  expect gauges(fern) == "yellow 50/50, green 40/40, blue 18/34, pink 0/18"

  fern = paint(fern, on_bud(fern, yellow), :violet).fern
  rest(edit fern, 108)
  expect gauges(fern) == "green 40/40, blue 34/34, violet 34/50, pink 0/18"

  expect snip(fern, on_bud(fern, yellow)) fails :holds_sealed_air
  fern = snip(fern, on_bud(fern, pink)).fern
  expect fern.branch_air(0) == 108
  fern.prick(on_bud(fern, yellow))
  fern.release(0)
  fern = snip(fern, on_bud(fern, yellow)).fern
  expect gauges(fern) == "green 40/40, blue 34/34" and fern.holes.is_empty()
}

test "a frond on a top bud waits for its stem, and then fills before the stem goes on" {
  (bud, units_to_pass) = each((10, 33), (11, 36))
  var fern = with_frond(paint(seedling(), 0, :pink).fern, bud, :large, :yellow)
  for _ in 0..units_to_pass { expect fern.blow() == 0 }
  for _ in 0..50 { expect fern.blow() != 0 }
  expect gauges(fern) == "yellow 50/50, pink {units_to_pass}/40"
}

test "the largest fern holds 1,920 units, and has no room for more" {
  fern = Fern(plant_of(largest_shape()))
  expect fern.plant.capacity() == 1920
  expect grow_stem(fern, :blue) fails :no_room_for_stem
  expect with_frond(fern, 3, :small, :blue) fails :bud_taken
}

test "a breath fills the smallest fern and the largest in eight seconds" {
  var play = play_with(each(seedling(), Fern(plant_of(largest_shape()))))
  play.advance(7.7, true)
  expect play.fern.air.sum() < play.fern.plant.capacity()
  play.advance(0.31, true)
  expect play.fern.air.sum() == play.fern.plant.capacity()
}

test "the last stem can't be snipped, and nor can a branch with a peg in it" {
  var fern = with_frond(seedling(), 0, :small, :pink)
  expect snip(fern, 0) fails :last_stem
  fern = grow_stem(fern, :pink).fern
  for _ in 0..3 { _ = fern.blow() }
  fern.pinch(1)
  expect snip(fern, 0) fails :has_peg
  expect snip(fern, 1) fails :has_peg
}

// A plain model of building, from the ticket's words. It knows each part by where it grows, and
// never by a coil's number.
data Part { site: Site, spring: Spring, holds: Int, air: List<Int>, has_peg: Bool, has_pin: Bool }

type Move =
  | stem(Spring)
  | frond(Small, Frond)
  | paint(Small, Spring)
  | snip(Small)
  | tool(Small, Tool)
  | blow(Small)
  | rest(Small)

fn parts_of(fern: Fern) -> List<Part> {
  var parts = List<Part>()
  for id, coil in fern.plant.coils {
    if fern.plant.is_leaflet(id) {
      edit frond = parts[parts.size - 1]
      expect coil.spring == frond.spring and not fern.pegs.has(id) and not fern.holes.has(id)
      frond.holds += coil.length
      frond.air.push(fern.air[id])
    } else {
      parts.push(Part {
        site: site_of(fern.plant, id),
        spring: coil.spring,
        holds: coil.length,
        air: [fern.air[id]],
        has_peg: fern.pegs.has(id),
        has_pin: fern.holes.has(id),
      })
    }
  }

  parts
}

fn empty_part(site: Site, spring: Spring, holds: Int, coils: Int) -> Part {
  Part { site, spring, holds, air: List.filled(coils, 0), has_peg: false, has_pin: false }
}

// The parts after a move, which are the same if it's refused.
fn modeled(take parts: List<Part>, move: Move) -> List<Part> {
  stems = parts.filter(it => it.site.bud is none)
  match move {
    :stem(spring) => {
      place =
        Place.all.first_where(it => not stems.any(stem => stem.site.place == it)) else return parts
      parts.push(empty_part(Site { place }, spring, 40, 1))
    }
    :frond(pick, frond) => {
      site = Site { ..stems[pick % stems.size].site, bud: frond.bud }
      (holds, coils) = [(18, 5), (34, 9), (50, 13)][Int(frond.size)]
      if parts.all(it => it.site != site) {
        parts.push(empty_part(site, frond.spring, holds, coils))
      }
    }
    :paint(pick, spring) => parts[pick % parts.size].spring = spring
    :snip(pick) => {
      cut = copy parts[pick % parts.size]
      family = parts.filter(it => it.site.place == cut.site.place)
      branch = if cut.site.bud is none { family } else { [cut] }
      is_refused = branch.any(it => it.has_peg)
        or (family[0].has_peg and cut.air.sum() > 0)
        or (cut.site.bud is none and stems.size == 1)
      if not is_refused { parts.retain(it => not branch.has(it)) }
    }
    :tool(_, _) | :blow(_) | :rest(_) => {}
  }

  parts.sorted_by(it => (Int(it.site.place), it.site.bud else -1))
}

fn picked(fern: Fern, pick: Int, parts: [Part]) -> Size {
  coil_at(fern.plant, parts[pick % parts.size].site) else panic("a part has no coil")
}

fn make_move(edit play: Play, edit history: History, move: Move) {
  (fern, parts) = (copy play.fern, parts_of(play.fern))
  stems = parts.filter(it => it.site.bud is none)
  rebuilt = match move {
    :stem(spring) => grow_stem(fern, spring)
    :frond(pick, frond) => grow_frond(fern, picked(fern, pick, stems), frond)
    :paint(pick, spring) => paint(fern, picked(fern, pick, parts), spring)
    :snip(pick) => snip(fern, picked(fern, pick, parts))
    :tool(pick, tool) => {
      _ = play.apply(tool, picked(fern, pick, parts))
      return
    }
    :blow(time) => return play.advance(F64(time), true)
    :rest(time) => return play.advance(F64(time) / 8.0, false)
  }

  history.record(fern, rebuilt)
  play = play_with(rebuilt.fern)
}

test "any building matches the model, and gives just the plant that its shape describes" (
  fronds: [Frond; 3],
  moves: [Move; 24],
) {
  var play = play_with(seedling()), history = History()
  start = fronds.map(frond => Move.frond(0, frond)) + [Move.blow(6)]
  for move in start + moves {
    expected = modeled(parts_of(play.fern), move)
    make_move(edit play, edit history, move) catch _ {}
    if move is :tool(_, _) | :blow(_) | :rest(_) { continue }
    expect parts_of(play.fern) == expected
    expect plant_of(stems_of(play.fern.plant)) == play.fern.plant
  }
}

// The model of Undo remembers the whole fern as it was before each step. This gives the parts after
// going back to one, or none if a peg forbids it. It leaves running out of pins to the test.
fn modeled_undo(now: [Part], before: [Part]) -> List<Part>? {
  for part in now {
    if before.any(it => it.site == part.site) { continue }
    is_pinched = now.any(it => it.site == Site { place: part.site.place } and it.has_peg)
    if part.has_peg or (is_pinched and part.air.sum() > 0) { return none }
  }

  before.map(was => {
    if now.first_where(it => it.site == was.site) is some(kept) {
      return Part { ..kept, spring: was.spring }
    }

    stem = now.first_where(it => it.site == Site { place: was.site.place }) else return was
    is_shut_out = stem.has_peg or stem.air[0] <= 2 + 3 * (was.site.bud else 0)
    air = was.air.map(units => if is_shut_out { 0 } else { units })
    Part { ..was, air, has_pin: was.has_pin and not stem.has_peg }
  })
}

fn check_undo(edit play: Play, edit history: History, edit past: List<List<Part>>) {
  now = parts_of(play.fern)
  expected = modeled_undo(now, past[past.size - 1]) else {
    expect history.undo(play.fern) fails :has_peg | :holds_sealed_air
    return
  }

  play = play_with(history.undo(play.fern).fern)
  _ = past.pop()
  parts = parts_of(play.fern)
  expect parts.size == expected.size and plant_of(stems_of(play.fern.plant)) == play.fern.plant
  expect play.fern.holes.size == min(expected.count(it => it.has_pin), 4)
  for i, part in expected {
    is_back = now.all(it => it.site != part.site)
    expect parts[i] == part or (is_back and parts[i] == Part { ..part, has_pin: false })
  }
}

fn shape_of(parts: [Part]) -> List<(Site, Spring, Int)> {
  parts.map(it => (it.site, it.spring, it.holds))
}

// A turn that's none is an Undo.
test "any undoing matches the model, and undoing it all gives back the fern that she had" (
  fronds: [Frond; 4],
  pricked: [Small; 3],
  turns: [Move?; 30],
) {
  var play = play_with(seedling()), history = History(), past = List<List<Part>>()
  start = fronds.map(frond => Move.frond(0, frond)) + [Move.stem(:blue), Move.blow(8)]
  for turn in (start + pricked.map(pick => Move.tool(pick, :pin))).map(it => some(it)) + turns {
    if turn is some(move) {
      before = parts_of(play.fern)
      make_move(edit play, edit history, move) catch _ {}
      if shape_of(parts_of(play.fern)) != shape_of(before) { past.push(before) }
      if past.size > 20 { _ = past.remove(0) }
    } else if not past.is_empty() {
      check_undo(edit play, edit history, edit past)
    }

    expect history.steps.size == past.size
  }

  first = shape_of(past.first() else parts_of(play.fern))
  for peg in copy play.fern.pegs { _ = play.apply(:peg, peg) }
  for _ in 0..past.size { check_undo(edit play, edit history, edit past) }
  expect history.steps.is_empty() and shape_of(parts_of(play.fern)) == first
}
