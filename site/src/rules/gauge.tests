import ./samples { gauges, small_plant }

test "the gauges leave out a color that the fern doesn't have" {
  var fern = Fern(small_plant())
  for _ in 0..12 { _ = fern.blow() }
  expect gauges(fern) == "yellow 2/3, green 5/6, blue 5/8, pink 0/4"
}
