import ./samples { Bud, Small, fern_of, leaflet, small_plant, stem, weak_frond }

test "a breath fills a fern at the same pace at any frame rate" {
  frames = each(1, 30, 144)
  var play = Play(Fern(small_plant()), Kit {}, 2.0)
  for _ in 0..frames { play.advance(1.0 / F64(frames), true) }
  expect play.fern.air.sum() == 10
  play.advance(0.25, false)
  expect play.fern.air.sum() == 4
}

test "tools run out, come back when they're undone, and can't reach a covered coil" {
  var play = Play(Fern(small_plant()), Kit { pegs: 1, pins: 1 }, 2.0)
  expect play.apply(:peg, weak_frond) == :still_covered
  play.advance(3.0, true)

  expect play.apply(:peg, weak_frond) == :pinched
  expect play.apply(:peg, stem) == :none_left
  expect play.apply(:pin, stem) == :pricked
  expect play.apply(:pin, weak_frond) == :none_left
  expect play.fern.pegs == [weak_frond] and play.fern.holes == [stem]

  expect play.apply(:peg, weak_frond) == :released
  expect play.apply(:pin, stem) == :patched
  expect play.spare(:peg) == 1 and play.spare(:pin) == 1
}

test "a tool leaves the other coils' pegs and pinholes where they are" {
  var play = Play(Fern(small_plant()), Kit { pegs: 3, pins: 3 }, 2.0)
  play.advance(3.0, true)
  for id in [leaflet, stem, weak_frond] {
    expect play.apply(:peg, id) == :pinched and play.apply(:pin, id) == :pricked
  }

  expect play.apply(:peg, weak_frond) == :released and play.apply(:pin, stem) == :patched
  expect play.fern.pegs == [leaflet, stem] and play.fern.holes == [leaflet, weak_frond]
}

test "a fern that's left alone comes to rest, and then stays just as it is" (
  buds: [Bud; 8],
  uses: [(Tool, Small); 6],
) {
  var play = Play(fern_of(buds), Kit { pegs: 3, pins: 2 }, 2.0)
  for (tool, id) in uses {
    play.advance(0.4, true)
    expect not play.is_at_rest()
    _ = play.apply(tool, id % play.fern.air.size)
  }

  for _ in 0..1000 {
    if not play.is_at_rest() { play.advance(0.02, false) }
  }

  expect play.is_at_rest()
  resting = copy play.fern.air
  play.advance(1.0, false)
  expect play.is_at_rest() and play.fern.air == resting
}
