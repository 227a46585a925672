import ./samples { small_plant }

test "a breath fills a fern at the same pace at any frame rate" {
  frames = each(1, 30, 144)
  var play = Play(Fern(small_plant()), 2.0)
  for _ in 0..frames { play.advance(1.0 / F64(frames), true) }
  expect play.fern.air.sum() == 10
  play.advance(0.25, false)
  expect play.fern.air.sum() == 4
}
