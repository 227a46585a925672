import ./building { seedling }

fn named(name: Str) -> Keepsake { Keepsake(name, seedling()) }

fn storage_of(ferns: [(Str, Str)]) -> Map<Text, Text> {
  Map.of(ferns, ((id, name)) => (Text(id), json.encode(named(name))))
}

fn Shelf.names(self) -> List<Text> { @shown().map(id => @ferns[id].keepsake.name) }

test "a shelf takes in what another tab has added, changed and thrown away" {
  var shelf = Shelf()
  shelf.take_in(storage_of([("c", "Cy"), ("b", "Bo"), ("d", "Di")]))
  expect shelf.names() == ["Bo", "Cy", "Di"]
  shelf.take_in(storage_of([("a", "Al"), ("b", "Bo"), ("d", "Dot")]))
  expect shelf.names() == ["Al", "Bo", "Dot"]
}

test "a change that isn't saved yet is kept, unless another tab changes that very fern" {
  var shelf = Shelf()
  shelf.take_in(storage_of([("a", "Al"), ("b", "Bo")]))
  for (id, name) in [("a", "Alf"), ("b", "Bob"), ("c", "Cy")] { shelf.put(id, named(name)) }
  shelf.take_in(storage_of([("a", "Al"), ("b", "Bea")]))
  expect shelf.names() == ["Alf", "Bea", "Cy"]
  expect shelf.shown().filter(id => shelf.ferns[id].unsaved == :nothing) == ["b"]
}

test "a damaged fern takes no place on the shelf, and comes back if it's mended" {
  var shelf = Shelf(), texts = storage_of([("a", "Al"), ("b", "Bo")])
  texts["a"] = texts["a"].replace("[0]", "[41]")
  shelf.take_in(texts)
  expect shelf.names() == ["Bo"] and name_in(shelf.damaged["a"]) == "Al"
  shelf.take_in(storage_of([("a", "Al"), ("b", "Bo")]))
  expect shelf.names() == ["Al", "Bo"] and shelf.damaged.is_empty()
}

test "a ninth fern waits until there's room, and a new name is one that's free" {
  var shelf = Shelf()
  for id in 1..=9 { shelf.put("{id}", named(shelf.unused_name())) }
  expect shelf.names().last() == "Fern 8"
  shelf.remove("2")
  expect shelf.names().last() == "Fern 9" and shelf.unused_name() == "Fern 2"
}

fn moved_air(fern_text: Str, units: Int) -> Text {
  json.encode(MovedAir { fern_text, air: [units] })
}

test "air that has moved counts only if it's sound, and follows her last change" {
  var shelf = Shelf()
  texts = storage_of([("a", "Al")])
  shelf.take_in(texts)
  for text in ["\{", moved_air(texts["a"], 41), moved_air(json.encode(named("Alf")), 7)] {
    shelf.take_in_air("a", text)
    expect shelf.ferns["a"].keepsake.air == [0]
  }

  // Browsers hold text like this, so it mustn't be changed to suit the code.
  shelf.take_in_air("a", `{"since":` + json.encode(texts["a"]) + `,"air":[7]}`)
  expect shelf.ferns["a"].keepsake.air == [7]
  shelf.put("a", named("Alf"))
  shelf.take_in_air("a", moved_air(texts["a"], 9))
  expect shelf.ferns["a"].keepsake == named("Alf")
}

// A bare stem that has this much air, and perhaps a peg.
fn stem_text(units: Int, pegs: [Int]) -> Text {
  json.encode(Keepsake { ..named("Al"), air: [units], pegs })
}

// The news of a fern that was stored as one text, and is now another.
fn news_between(was: Text, now: Text?) -> News? {
  var shelf = Shelf(), texts = Map<Text, Text>()
  texts["a"] = was
  shelf.take_in(texts)
  earlier = copy shelf
  if now is some(text) { texts["a"] = text } else { texts.clear() }
  shelf.take_in(texts)
  shelf.news_of("a", earlier)
}

test "other air behind the same pegs isn't a change, but anything else is" {
  pinched = stem_text(30, [0])
  expect news_between(pinched, pinched) is none
  expect news_between(pinched, stem_text(25, [0])) == :moved_air
  expect news_between(pinched, stem_text(30, [])) == :changed
  expect news_between(pinched, pinched.replace("Al", "Alf")) == :changed
  expect news_between(pinched, "\{") == :damaged
  expect news_between(pinched, none) == :thrown_away

  // She has pressed "Start over".
  expect news_between(stem_text(30, []), stem_text(0, [])) == :changed
}
