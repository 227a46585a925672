// Plays moves such as "blow:3 peg:2 rest:5". A breath or a rest has its seconds, and a tool has
// the number of its frond, or 0 for the stem.
fn played(trick: Trick, moves: Str) -> Play {
  var play = trick.start()
  ids = [0] + play.fern.plant.sides_of(0)
  for move in moves.split(' ') {
    (verb, digits) = move.cut(':')
    number = digits?.to_int() else panic("a move needs a number")
    match verb {
      "blow" => play.advance(F64(number), true)
      "rest" => play.advance(F64(number), false)
      "peg" => expect play.apply(:peg, ids[number]) is :pinched | :released
      "pin" => expect play.apply(:pin, ids[number]) is :pricked | :patched
      else => panic("there's no such move")
    }
  }

  play
}

fn solves(trick: Trick, moves: Str) -> Bool { trick.is_done(played(trick, "{moves} rest:15")) }

table solution_of(trick: Trick) -> Str {
  :hold     => "blow:5 peg:2"
  :weakest  => "blow:5 peg:0"
  :tremble  => "blow:5 peg:1 peg:2 pin:2"
  :doorstop => "blow:7 peg:4 rest:4 peg:1 peg:4 blow:7 peg:0"
  :handover => "peg:2 peg:3"
  :drain    => "blow:8 peg:0 pin:3"
  :finale   => "blow:9 peg:3 pin:3 rest:6 peg:1 pin:3 blow:9 peg:0 pin:4"
}

test "each trick can be done with its own kit, and none does itself" {
  for trick in Trick.all {
    expect solves(trick, solution_of(trick))
    expect not solves(trick, "rest:1")
    expect not solves(trick, "blow:10 peg:0")
  }
}

test "a pose doesn't count while a breath holds it, or as the fern passes through it" {
  var play = played(:weakest, "blow:5")
  expect not Trick.weakest.is_done(play)
  play.advance(0.2, false)
  expect Trick.weakest.goals(play.fern).all(goal => goal.is_met)
  expect not Trick.weakest.is_done(play)

  held = played(:doorstop, "blow:7 peg:4 rest:4 peg:1 blow:9")
  expect Trick.doorstop.goals(held.fern).all(goal => goal.is_met)
  expect not Trick.doorstop.is_done(held)
}

test "near misses don't count" {
  expect not solves(:weakest, "blow:3 peg:0")
  expect not solves(:weakest, "blow:7 peg:0")
  expect not solves(:tremble, "blow:5 peg:1 peg:2")
  expect not solves(:handover, "peg:3")
}

test "the next trick is one that isn't done" {
  expect Trick.weakest.next([:weakest, :tremble]) == :doorstop
  expect Trick.finale.next([:hold, :finale]) == :weakest
}

test "the fifth trick is lost once a frond that's needed has given up air that can't come back" {
  for moves in ["peg:3 rest:1", "peg:0 rest:1", "peg:2 peg:0 rest:1", "peg:2 peg:1 rest:1"] {
    expect Trick.handover.is_lost(played(:handover, moves).fern)
  }

  // Air may go once it's no longer needed.
  for moves in ["rest:9", "peg:2 peg:3 rest:9 peg:3 peg:0 rest:9"] {
    expect not Trick.handover.is_lost(played(:handover, moves).fern)
  }

  expect not Trick.hold.is_lost(played(:hold, "rest:1").fern)
}

// Moves the pegs to just these fronds, as far as they can be reached, and lets the fern rest.
fn rest_with_pegs(edit play: Play, numbers: [Int]) {
  ids = [0] + play.fern.plant.sides_of(0)
  for wanted in [false, true] {
    for number, id in ids {
      if numbers.has(number) == wanted and play.is_applied(:peg, id) != wanted {
        _ = play.apply(:peg, id)
      }
    }
  }

  play.advance(6.0, false)
}

test "after any play, the fifth trick can still be won just if it isn't called lost" (
  saves_pink_first: Bool,
  moves: [(u8, u8); 5],
) {
  var play = played(:handover, if saves_pink_first { "peg:2" } else { "rest:0" })
  ids = [0] + play.fern.plant.sides_of(0)
  var was_lost = false
  for (pick, time) in moves {
    _ = play.apply(:peg, ids[pick % 5])
    play.advance([0.0, 0.02, 0.3, 2.0][time % 4], false)
    expect not was_lost or Trick.handover.is_lost(play.fern)
    was_lost = Trick.handover.is_lost(play.fern)
    expect not (was_lost and Trick.handover.is_done(play))
  }

  // She fills the green frond from the violet one, unless it's full, and then lets the rest go.
  if not play.fern.is_full(ids[3]) { rest_with_pegs(edit play, [0, 1, 2]) }
  rest_with_pegs(edit play, [2, 3])
  expect Trick.handover.is_done(play) == not was_lost
}
