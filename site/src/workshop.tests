import test_tabs { css, wait }
import ./driving { bud_place, gauges, grow, is_blowing, open_workshop, readings, tap_with }

with test_tabs

test "case 1: pink gets nothing until the yellow frond and the green stem are full" {
  tab = open_workshop()
  expect gauges(tab) == "green 0 / 40"
  expect tab.is_visible("Peg, 8 left") and tab.is_visible("Pin, 4 left")
  grow(tab, "large", "yellow", 6)
  grow(tab, "small", "pink", 1)
  expect gauges(tab) == "yellow 0 / 50, green 0 / 40, pink 0 / 18"

  tab.press("k")
  for _ in 0..33 {
    wait(250ms)
    now = readings(tab)
    expect now[2] == "0 / 18" or now[..2] == ["50 / 50", "40 / 40"]
  }

  expect gauges(tab) == "yellow 50 / 50, green 40 / 40, pink 18 / 18"
}

test "a second frond on one bud is refused, and so is a fourth stem" {
  tab = open_workshop()
  grow(tab, "medium", "blue", 3)
  grow(tab, "large", "pink", 3)
  expect tab.is_visible("That bud has a frond already.")
  for _ in 0..3 { tab.click("Grow a stem") }
  expect tab.is_visible("There's only room for three stems.")
  expect gauges(tab) == "green 0 / 40, blue 0 / 34, pink 0 / 80"
}

test "one finger grows a frond while another blows, and the stem keeps its air" {
  tab = open_workshop()
  tab.finger_down("Hold to blow", 20.0, 20.0)
  wait(9s)
  tap_with(tab, 2, css("[aria-label=blue]"), 10.0, 10.0)
  (x, y) = bud_place(tab, Site { place: :middle, bud: 11 })
  tap_with(tab, 2, css("#fern"), x, y)
  expect gauges(tab) == "green 40 / 40, blue 0 / 34" and is_blowing(tab)
  wait(4s)
  expect gauges(tab) == "green 40 / 40, blue 34 / 34"
}

test "the outline shows a frond in its color while the fern is curled up" {
  tab = open_workshop()
  (x, y) = bud_place(tab, Site { place: :middle, bud: 10 })
  grow(tab, "large", "pink", 10)
  wait(250ms)
  faint = tab.color_at(css("#scenery"), x, y)
  expect faint.r > faint.g + 30 and faint.r < 128
}
