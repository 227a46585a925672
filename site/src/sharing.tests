// One fern that's open in two tabs, or in two windows.
import json
import test_tabs { BrowserTab, becomes_true, css, wait }
import ./driving {
  fern_keys, gauges, grow, levels, open_page, open_workshop, pinch_a_frond, press_all,
  reopen_workshop, seals, time_to_fill,
}
import ./rules/keepsake { Keepsake }
import ./rules/samples { full_fern }
import ./rules/shape { Frond, Stem, plant_of }

with test_tabs

test "a tab shows another's change to the fern that they both have open" {
  (first, second) = (open_workshop(), open_workshop())
  grow(first, "small", "pink", 4)
  expect becomes_true(1s, () => gauges(second) == "green 0 / 40, pink 0 / 18")
  second.type("Name", "Ours")
  expect becomes_true(1s, () => first.value("Name") == "Ours")
  expect gauges(first) == "green 0 / 40, pink 0 / 18" and fern_keys(first).size == 1
}

const blue_stem =
  `{"name":"Theirs","stems":[{"place":"left","spring":"blue"}],"air":[0],"pegs":[],"pins":[]}`

test "if two tabs change one fern, the later change wins whole" {
  tab = open_workshop()
  tab.store(:local, fern_keys(tab)[0], blue_stem, is_heard: false)
  grow(tab, "small", "pink", 4)
  reopen_workshop(tab)
  expect tab.value("Name") == "Fern 1" and gauges(tab) == "green 0 / 40, pink 0 / 18"
}

test "air that leaks by itself isn't a later change than another tab's" {
  tab = open_workshop()
  pinch_a_frond(tab)
  press_all(tab, "h k")
  tab.store(:local, fern_keys(tab)[0], blue_stem, is_heard: false)
  wait(2s)
  expect tab.stored(:local, fern_keys(tab)[0]) == blue_stem
  expect tab.value("Name") == "Theirs" and gauges(tab) == "blue 0 / 40"
}

test "a yes snips nothing if another tab has changed the fern since she was asked" {
  tab = open_workshop()
  press_all(tab, "n up up g down x")
  tab.store(:local, fern_keys(tab)[0], blue_stem)
  wait(250ms)
  tab.click("Snip it")
  expect tab.is_visible("Another tab has changed this fern, so nothing was snipped.")
  expect gauges(tab) == "blue 0 / 40"
}

test "two tabs that build one fern in turn, while it leaks, end up showing the same" {
  set_time_limit(120s)
  (first, second) = (open_workshop(), open_workshop())
  pinch_a_frond(first)
  press_all(first, "h k")
  press_all(second, "up up up")
  for (tab, keys) in [(second, "5 g"), (first, "up up 3 g"), (second, "up up 4 g"), (first, "n")] {
    press_all(tab, keys)
    wait(750ms)
  }

  wait(8s)
  expect gauges(first) == "yellow 25 / 50, green 3 / 40, blue 0 / 90, violet 0 / 34, pink 0 / 34"
  expect gauges(second) == gauges(first)
}

test "another tab sees her undo, and makes her forget her steps only by changing this fern" {
  (first, second) = (open_workshop(), open_workshop())
  press_all(first, "n n z")
  expect becomes_true(1s, () => gauges(second) == "yellow 0 / 40, green 0 / 40")
  for choice in ["New fern", "Grow a stem", "Fern 1"] { second.click(choice) }
  wait(1s)
  expect not first.is_disabled("Undo")

  second.type("Name", "Ours")
  expect becomes_true(1s, () => first.is_disabled("Undo"))
}

test "air that leaks by itself in another tab leaves her steps" {
  tab = open_workshop()
  pinch_a_frond(tab)
  tab.press("h")
  key = fern_keys(tab)[0]
  tab.store(:local, key, (tab.stored(:local, key) else "").replace("3,3],", "3,0],"))
  expect becomes_true(250ms, () => gauges(tab) == "yellow 47 / 50, green 40 / 40")
  press_all(tab, "p z")
  expect gauges(tab) == "green 40 / 40"
}

test "air that leaks in one window doesn't knock the breath out of another" {
  set_time_limit(120s)
  (first, second) = (open_workshop(), open_workshop())
  first.press("3")
  first.click("Grow a stem")
  press_all(first, "1 s up")
  for _ in 0..13 { first.press("up") }
  press_all(first, "up g k")
  wait(time_to_fill)
  press_all(first, "p h k")
  wait(250ms)
  second.press("k")
  var blown = 0
  for _ in 0..12 {
    wait(250ms)
    now = levels(second)[1].air
    expect now >= blown
    blown = now
  }

  expect blown == 40 and seals(second)[0] != "50 units"
}

// Two windows that show one fern. A browser tells each of the other's writes a moment late, and the
// later write to a key wins. So here each has its own storage, and `exchange` carries them across.
data Windows { first: BrowserTab, second: BrowserTab, agreed: Map<Text, Text> = Map() }

fn storage_of(tab: BrowserTab) -> Map<Text, Text> {
  Map.of(tab.stored_keys(:local), key => (key, tab.stored(:local, key) else ""))
}

// The first window's writes land last.
fn Windows.exchange(edit self) {
  (first, second) = (storage_of(@first), storage_of(@second))
  for key in Set.of(@agreed.keys() + second.keys() + first.keys()) {
    text = if first.get(key) == @agreed.get(key) { second.get(key) } else { first.get(key) }
    if second.get(key) != text { @second.store(:local, key, text) }
    if first.get(key) != text { @first.store(:local, key, text) }
  }

  @agreed = storage_of(@first)
  wait(250ms)
}

// A pink stem has eleven large pink fronds, and a large yellow one on its top bud. The first window
// has filled it, pinched the stem, pricked the yellow frond and stopped blowing.
fn open_leaking_windows() -> Windows {
  fronds = List.filled_by(12, bud => {
    Frond { bud, size: :large, spring: if bud == 11 { :yellow } else { :pink } }
  })

  var fern = full_fern(plant_of([Stem { place: :middle, spring: :pink, fronds }]))
  fern.pinch(0)
  var windows = Windows { first: open_page(), second: open_page(browser: "second") }
  windows.first.store(:local, "fern/1", json.encode(Keepsake("Leaky", fern)))
  windows.exchange()
  for tab in [windows.first, windows.second] { tab.click("My ferns") }
  press_all(windows.first, "up down h")
  windows.exchange()
  windows
}

// The new stem is yellow, like the pricked frond.
fn has_two_stems(tab: BrowserTab) -> Bool { levels(tab)[0].capacity == 90 }

test "a stem that she grows outlasts the air that another window saves at that moment" {
  set_time_limit(120s)
  var windows = open_leaking_windows()
  Windows { first, second, .. } = copy windows
  second.press("n")
  wait(500ms)
  for _ in 0..3 { windows.exchange() }
  for tab in [first, second] { expect has_two_stems(tab) }
  expect not second.is_disabled("Undo")

  for tab in [first, second] { reopen_workshop(tab) }
  windows.exchange()
  for tab in [first, second] { expect has_two_stems(tab) }
}

// All that she has done to the fern that's open, which is everything but its air.
fn her_work(tab: BrowserTab) -> List<Text> {
  capacities = levels(tab).map(level => "{level.capacity}")
  [tab.value("Name")] + tab.texts(css(".gauges .name, .spare, .shelf button")) + capacities
}

test "whatever she does in one window outlasts the air that another saves at that moment" {
  set_time_limit(120s)
  deed = each("up up 3 c", "up p up x", "up up p", "up down h", "n n z", "Start over", "Name")
  var windows = open_leaking_windows()
  Windows { first, second, .. } = copy windows
  before = her_work(second)
  match deed {
    "Start over" => second.click(deed)
    "Name" => second.type(deed, "Mine")
    else => press_all(second, deed)
  }

  (done, could_undo) = (her_work(second), second.is_enabled("Undo"))
  wait(500ms)
  expect done != before and storage_of(first) != windows.agreed
  for _ in 0..2 { windows.exchange() }
  expect her_work(second) == done and her_work(first) == done
  expect second.is_enabled("Undo") == could_undo
}

test "a fern that she throws away isn't brought back by the air that another window saves" {
  var windows = open_leaking_windows()
  for step in ["Throw away", "Throw it away"] { windows.second.click(step) }
  wait(500ms)
  for _ in 0..2 { windows.exchange() }
  for tab in [windows.first, windows.second] { expect not her_work(tab).has("Leaky") }
}

test "a change that can't be saved yet outlasts the air that another window saves" {
  var windows = open_leaking_windows()
  Windows { first, second, .. } = copy windows
  second.set_storage_full(true)
  second.press("n")
  wait(250ms)
  second.set_storage_full(false)
  windows.exchange()
  wait(500ms)
  windows.exchange()
  for tab in [first, second] { expect has_two_stems(tab) }
}
