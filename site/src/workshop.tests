import test_tabs { BrowserTab, css, role, wait }
import ./driving {
  bud_place, build_and_seal, click_bud, click_stem, gauges, grow, is_blowing, open_page,
  open_workshop, press_all, readings, report, seals, stem_place, tap_with, time_to_fill,
}
import ./rules/shape { Place }

with test_tabs

test "pink gets nothing until the yellow frond and the green stem are full" {
  tab = open_workshop()
  expect gauges(tab) == "green 0 / 40"
  expect tab.is_visible("Peg, 8 left") and tab.is_visible("Pin, 4 left")
  grow(tab, "large", "yellow", 6)
  grow(tab, "small", "pink", 1)
  expect gauges(tab) == "yellow 0 / 50, green 0 / 40, pink 0 / 18"

  tab.press("k")
  for _ in 0..time_to_fill.ms() / 250 {
    wait(250ms)
    now = readings(tab)
    expect now[2] == "0 / 18" or now[..2] == ["50 / 50", "40 / 40"]
  }

  expect gauges(tab) == "yellow 50 / 50, green 40 / 40, pink 18 / 18"
}

test "a second frond on one bud is refused, and so is a fourth stem" {
  tab = open_workshop()
  grow(tab, "medium", "blue", 3)
  grow(tab, "large", "pink", 3)
  expect tab.is_visible("That bud has a frond already.")
  for _ in 0..3 { tab.click("Grow a stem") }
  expect tab.is_visible("There's only room for three stems.")
  expect gauges(tab) == "green 0 / 40, blue 0 / 34, pink 0 / 80"
}

test "one finger grows a frond while another blows, and the stem keeps its air" {
  tab = open_workshop()
  tab.finger_down("Hold to blow", 20.0, 20.0)
  wait(9s)
  tap_with(tab, 2, css("[aria-label=blue]"), 10.0, 10.0)
  (x, y) = bud_place(tab, Site { place: :middle, bud: 11 })
  tap_with(tab, 2, css("#fern"), x, y)
  expect gauges(tab) == "green 40 / 40, blue 0 / 34" and is_blowing(tab)
  wait(4s)
  expect gauges(tab) == "green 40 / 40, blue 34 / 34"
}

test "the outline shows a frond in its color while the fern is curled up" {
  tab = open_workshop()
  (x, y) = bud_place(tab, Site { place: :middle, bud: 10 })
  grow(tab, "large", "pink", 10)
  wait(250ms)
  faint = tab.color_at(css("#fern"), x, y)
  expect faint.r > faint.g + 100 and 50 < faint.a < 128
}

fn rest_with_108_sealed(tab: BrowserTab) {
  for _ in 0..8 {
    expect seals(tab) == ["108 units", "main stem"]
    wait(250ms)
  }
}

test "growing, painting and snipping behind a peg keep its count" {
  tab = open_workshop()
  build_and_seal(tab)
  rest_with_108_sealed(tab)
  expect gauges(tab) == "yellow 50 / 50, green 40 / 40, blue 18 / 34, pink 0 / 18"

  for choice in ["Paint", "violet"] { tab.click(choice) }
  click_bud(tab, 6)
  rest_with_108_sealed(tab)
  expect gauges(tab) == "green 40 / 40, blue 34 / 34, violet 34 / 50, pink 0 / 18"

  tab.click("Snip")
  click_bud(tab, 6)
  expect tab.is_visible("That frond is holding air behind a peg. Release the peg first.")
  expect gauges(tab) == "green 40 / 40, blue 34 / 34, violet 34 / 50, pink 0 / 18"
  click_bud(tab, 3)
  rest_with_108_sealed(tab)
  expect gauges(tab) == "green 40 / 40, blue 34 / 34, violet 34 / 50"

  tab.click("Pin, 4 left")
  click_bud(tab, 6)
  expect tab.is_visible("Pin, 3 left")
  tab.click("Release main stem")
  tab.click("Snip")
  click_bud(tab, 6)
  expect gauges(tab) == "green 40 / 40, blue 34 / 34"
  expect tab.is_visible("Peg, 8 left") and tab.is_visible("Pin, 4 left")
}

test "Start over clears the air, the pegs and the pins, and keeps what she built" {
  tab = open_workshop()
  build_and_seal(tab)
  tab.click("Pin, 4 left")
  click_bud(tab, 6)
  tab.click("Start over")
  expect gauges(tab) == "yellow 0 / 50, green 0 / 40, blue 0 / 34, pink 0 / 18"
  expect tab.is_visible("Peg, 8 left") and tab.is_visible("Pin, 4 left")
}

const two_stems = [Place.middle, :left]

// The green middle stem has a frond, and the yellow left one is bare. She holds the scissors.
fn open_with_two_stems() -> BrowserTab {
  tab = open_workshop()
  grow(tab, "small", "yellow", 5)
  for choice in ["Grow a stem", "Snip"] { tab.click(choice) }
  wait(250ms)
  tab
}

test "snipping a stem with fronds asks first, and the last stem stays" {
  tab = open_with_two_stems()
  click_stem(tab, two_stems)
  tab.click("Keep it")
  expect gauges(tab) == "yellow 0 / 58, green 0 / 40"
  click_stem(tab, two_stems)
  tab.click("Snip it")
  expect gauges(tab) == "yellow 0 / 40"

  wait(250ms)
  click_stem(tab, [Place.left])
  expect tab.is_visible("A fern needs at least one stem.") and gauges(tab) == "yellow 0 / 40"
}

test "a stem with a peg is refused without being asked about" {
  tab = open_with_two_stems()
  for choice in ["Peg, 8 left", "Snip"] {
    tab.click(choice)
    click_stem(tab, two_stems)
  }

  expect tab.is_visible("That has a peg in it. Release the peg first.")
  expect not tab.is_visible("Snip it")
}

test "a second finger can answer the question, while the first is blowing" {
  tab = open_with_two_stems()
  tab.finger_down("Hold to blow", 20.0, 20.0)
  (x, y) = stem_place(tab, two_stems)
  tap_with(tab, 2, css("#fern"), x, y)
  tap_with(tab, 2, "Snip it", 10.0, 10.0)
  expect gauges(tab) == "yellow 0 / 40" and is_blowing(tab)
}

test "a Space that's blowing doesn't answer the question, and the next one does" {
  tab = open_with_two_stems()
  tab.key_down("space")
  click_stem(tab, two_stems)
  tab.key_repeat("space")
  tab.key_up("space")
  expect tab.is_visible("Snip it") and not is_blowing(tab)
  tab.press_in("Snip it", "space")
  expect gauges(tab) == "yellow 0 / 40"
}

test "the tap that snips a stem doesn't go on to the question that appears under it" {
  tab = open_with_two_stems()
  tab.resize(390, 664)
  tab.click("Snip")
  wait(250ms)
  (x, y) = stem_place(tab, two_stems)
  tap_with(tab, 1, css("#fern"), x, y)
  expect tab.is_focused("Keep it") and gauges(tab) == "yellow 0 / 58, green 0 / 40"
}

test "with keys alone, a yellow frond on a top bud waits for its pink stem" {
  tab = open_page()
  tab.press_in("Garden", "end")
  press_all(tab, "up 5 c down 1 s")
  expect tab.texts(css(".offer")) == ["Grow a large yellow frond on bud 12"]
  tab.press("g")
  expect gauges(tab) == "yellow 0 / 50, pink 0 / 40"

  // The top bud is uncovered by the stem's 36th unit.
  tab.press("k")
  for _ in 0..time_to_fill.ms() / 250 {
    wait(250ms)
    now = readings(tab)
    expect now[0] is "0 / 50" | "50 / 50" or now[1] == "36 / 40"
  }

  expect gauges(tab) == "yellow 50 / 50, pink 40 / 40"
}

test "the keys grow a stem, pinch, prick and snip, and stay on their bud as others are grown" {
  tab = open_workshop()
  press_all(tab, "3 n up up up x")
  expect tab.is_visible("Nothing grows on that bud yet.")
  press_all(tab, "g down g k")
  wait(time_to_fill)
  press_all(tab, "p up h")
  expect seals(tab) == ["34 units", "blue frond 1, middle stem"]
  expect tab.texts(css(".offer")) == ["Patch blue frond 2, middle stem"]

  press_all(tab, "x down p down x")
  tab.press_in("Snip it", "enter")
  expect gauges(tab) == "blue 40 / 40" and tab.is_visible("Pin, 4 left")
}

test "the building keys do nothing in the garden" {
  tab = open_page()
  before = gauges(tab)
  press_all(tab, "up n g 1 c x")
  expect gauges(tab) == before and tab.texts(css(".offer")) == ["Pinch middle stem"]
}

// The craft, the color and the size that are picked.
fn picked(tab: BrowserTab) -> Text {
  names = Craft.all.map(it => Text(it.label))
    + Spring.all.map(it => Text(it.name))
    + FrondSize.all.map(it => Text(it.name))
  names.filter(name => tab.attribute(role(:button, name), "aria-pressed") == "true").join(" ")
}

test "a color picks Paint unless Grow is picked, a size picks Grow, and neither changes the fern" {
  tab = open_workshop()
  expect picked(tab) == "Grow yellow medium"
  for (key, shown) in [
    ("3", "Grow blue medium"),
    ("s", "Grow blue large"),
    ("s", "Grow blue small"),
    ("x", "Snip blue small"),
    ("5", "Paint pink small"),
    ("s", "Grow pink medium"),
  ] {
    tab.press(key)
    expect picked(tab) == shown
  }

  expect gauges(tab) == "green 0 / 40" and tab.is_disabled("Undo")
}

test "a frond grows only on a bud, and Escape leaves nothing chosen to snip" {
  tab = open_workshop()
  press_all(tab, "up g")
  expect tab.is_visible("A frond needs a bud to grow on.") and gauges(tab) == "green 0 / 40"
  tab.press("up")
  expect tab.texts(css(".offer")) == ["Grow a medium yellow frond on bud 1"]
  tab.press("g")
  expect gauges(tab) == "yellow 0 / 34, green 0 / 40"
  press_all(tab, "escape x")
  expect gauges(tab) == "yellow 0 / 34, green 0 / 40" and report(tab) == "Grew yellow frond 1."
}
