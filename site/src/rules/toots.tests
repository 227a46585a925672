import ./beat { play_beat }
import ./samples { full_fern, small_plant, stem, weak_frond }

// Each toot, after how many beats it came.
fn heard(edit fern: Fern, edit toots: Toots, beats: Int, is_blowing: Bool) -> List<Text> {
  var notes = List<Text>()
  for number in 1..=beats {
    _ = play_beat(edit fern, number, is_blowing)
    for spring in toots.listen(fern) { notes.push("{spring.name} {number}") }
  }

  notes
}

test "a frond toots once as its last unit goes in, and again the next time that it fills" {
  var fern = Fern(small_plant())
  var toots = Toots(fern)
  for _ in 0..2 {
    expect heard(edit fern, edit toots, 30, true) == ["green 14", "pink 21"]
    expect heard(edit fern, edit toots, 30, false).is_empty()
  }
}

test "a frond that was full to begin with is quiet" {
  var fern = Fern(small_plant())
  for _ in 0..14 { _ = fern.blow() }
  var toots = Toots(fern)
  expect heard(edit fern, edit toots, 30, true) == ["pink 7"]
}

test "a frond that a pinhole keeps nibbling at doesn't toot over and over" {
  var fern = full_fern(small_plant())
  fern.pinch(weak_frond)
  fern.prick(stem)
  var toots = Toots(fern)
  expect heard(edit fern, edit toots, 60, true).size <= 1
}
