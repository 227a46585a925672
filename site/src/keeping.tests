// What one tab saves and reopens. What two do to each other is in sharing.tests.
import test_tabs { css, wait }
import ./driving {
  build_and_seal, click_bud, fern_keys, gauges, grow, open_workshop, pinch_a_frond, press_all,
  reopen_workshop, seals, time_to_fill,
}

with test_tabs

test "a fern keeps its name, its peg and its air through a reload that comes at once" {
  tab = open_workshop()
  build_and_seal(tab)
  wait(1s)
  for choice in ["Paint", "violet"] { tab.click(choice) }
  click_bud(tab, 6)
  wait(1s)
  tab.type("Name", "Toots")
  reopen_workshop(tab)
  expect tab.value("Name") == "Toots" and seals(tab) == ["108 units", "main stem"]
  expect gauges(tab) == "green 40 / 40, blue 34 / 34, violet 34 / 50, pink 0 / 18"
  expect tab.is_visible("Peg, 7 left")
}

test "only the air that a peg holds comes back, after a change of tab or a reload" {
  tab = open_workshop()
  pinch_a_frond(tab)
  for mode in ["Garden", "Tricks", "My ferns"] { tab.click(mode) }
  expect gauges(tab) == "yellow 50 / 50, green 3 / 40"
  reopen_workshop(tab)
  expect gauges(tab) == "yellow 50 / 50, green 3 / 40"

  tab.click("Start over")
  reopen_workshop(tab)
  expect gauges(tab) == "yellow 0 / 50, green 0 / 40" and seals(tab).is_empty()
}

test "a ninth peg is refused, and the other eight keep their air through a reload" {
  tab = open_workshop()
  press_all(tab, "s up")
  for _ in 0..9 { press_all(tab, "up g") }
  press_all(tab, "k escape up")
  wait(time_to_fill)
  for _ in 0..9 { press_all(tab, "up p") }
  expect tab.is_visible("You have no peg to spare.")

  tab.press("k")
  wait(2s)
  for _ in 0..2 {
    expect gauges(tab) == "yellow 400 / 450, green 24 / 40"
    expect seals(tab) == [1, 2, 3, 4, 5, 6, 7, 8].flat_map(n => ["50 units", "yellow frond {n}"])
    reopen_workshop(tab)
  }
}

test "air that has leaked from behind a peg doesn't come back, and the pin stays" {
  tab = open_workshop()
  pinch_a_frond(tab)
  tab.press("h")
  wait(each(750ms, 1s))
  left = seals(tab)
  expect left[0] != "50 units"
  if each(true, false) { tab.click("Garden") }
  reopen_workshop(tab)
  expect seals(tab) == left and tab.is_visible("Pin, 3 left")
}

test "if the air that leaked is damaged, the fern opens as it was at her last change" {
  set_time_limit(120s)
  tab = open_workshop()
  pinch_a_frond(tab)
  press_all(tab, "k h")

  // A pinhole in this fern lets out nine units in two seconds.
  wait(6s)
  expect seals(tab) == ["25 units", "yellow frond 1"]
  reopen_workshop(tab)
  expect seals(tab) == ["25 units", "yellow frond 1"]

  tab.click("Garden")
  air_key = fern_keys(tab)[0].replace("fern/", "air/")
  expect tab.stored(:local, air_key) is not none
  tab.store(:local, air_key, "\{")
  reopen_workshop(tab)
  expect seals(tab) == ["50 units", "yellow frond 1"] and tab.count(css(".toast, .notice")) == 0
  wait(6s)
  expect seals(tab) == ["25 units", "yellow frond 1"]
}

test "a fern that can't be saved says so, stays in play, and is saved once there's room" {
  tab = open_workshop()
  tab.set_storage_full(true)
  for bud in [2, 5] { grow(tab, "small", "pink", bud) }
  wait(1s)
  expect tab.texts(css(".toast")).count(text => text.contains(unsaved_notice)) == 1
  for mode in ["Garden", "My ferns"] { tab.click(mode) }
  expect gauges(tab) == "green 0 / 40, pink 0 / 36"

  tab.set_storage_full(false)
  wait(1s)
  reopen_workshop(tab)
  expect gauges(tab) == "green 0 / 40, pink 0 / 36"
}

test "air that leaked once doesn't count again when she sets up the very same leak" {
  tab = open_workshop()
  pinch_a_frond(tab)
  tab.press("h")
  first_saved = tab.stored(:local, fern_keys(tab)[0])
  wait(3s)
  press_all(tab, "h p")
  wait(2s)
  press_all(tab, "p h")
  expect tab.stored(:local, fern_keys(tab)[0]) == first_saved
  reopen_workshop(tab)
  expect seals(tab) == ["50 units", "yellow frond 1"]
}

test "nothing is left in storage of a leaking fern that's thrown away" {
  tab = open_workshop()
  pinch_a_frond(tab)
  tab.press("h")
  wait(1s)
  id = fern_keys(tab)[0].strip_prefix("fern/") else panic("it's a fern's key")
  expect tab.stored_keys(:local).count(key => key.ends_with(id)) == 2
  for step in ["Throw away", "Throw it away"] { tab.click(step) }
  expect tab.stored_keys(:local).count(key => key.ends_with(id)) == 0
}
