import test_tabs { BrowserTab, css, wait }
import ./driving { bud_place, gauges, is_blowing, open_phone, press_all, seals, tap_with }
import ./rules/shape { BudNumber, Site }

with test_tabs

const fern = css("#fern")

fn open_with_twelve_fronds() -> BrowserTab {
  tab = open_phone()
  tab.tap("My ferns")
  press_all(tab, "s up")
  for _ in 0..12 { press_all(tab, "up g") }
  tab.tap("Snip")
  wait(250ms)
  tab
}

fn frond_count(tab: BrowserTab) -> Int {
  capacity = gauges(tab).cut(',').0.cut_last(' ').1?.to_int() else panic("a gauge has no number")
  capacity / 50
}

fn frond_place(tab: BrowserTab, bud: BudNumber) -> (F64, F64) {
  bud_place(tab, Site { place: :middle, bud })
}

// A swipe from the sky onto a frond, a spread, and a spread with one finger still. There's a frond
// at that place, and for 30 pixels to its right.
fn swipe_and_spread(tab: BrowserTab, x: F64, y: F64) {
  tab.finger_down(fern, 10.0, y)
  tab.finger_move(fern, x, y)
  tab.finger_up()

  for (from, to) in [(x + 20.0, x), (x, x)] {
    tab.finger_down(fern, from, y)
    tab.finger_down(fern, x + 30.0, y, finger: 2)
    tab.finger_move(fern, to, y)
    tab.finger_move(fern, x + 60.0, y, finger: 2)
    for finger in [1, 2] { tab.finger_up(finger: finger) }
  }
}

test "a swipe or a spread snips nothing" {
  tab = open_with_twelve_fronds()
  (x, y) = frond_place(tab, 4)
  swipe_and_spread(tab, x, y)
  expect frond_count(tab) == 12
  tap_with(tab, 1, fern, x, y)
  expect frond_count(tab) == 11
}

test "a swipe or a spread puts no peg on a fern in the garden" {
  tab = open_phone()
  for choice in ["Start over", "Keep blowing"] { tab.tap(choice) }
  tab.scroll_by(fern, 0.0, -1000.0)
  wait(11s)
  swipe_and_spread(tab, 170.0, 180.0)
  expect seals(tab).is_empty()
  tap_with(tab, 1, fern, 170.0, 180.0)
  expect seals(tab).size == 2
}

test "a tap may slip a little, and a finger that's blowing may slide about" {
  tab = open_with_twelve_fronds()
  (x, y) = frond_place(tab, 4)
  tab.finger_down(fern, x, y)
  tab.finger_move(fern, x - 8.0, y)
  tab.finger_up()
  expect frond_count(tab) == 11

  (other_x, other_y) = frond_place(tab, 7)
  tab.finger_down("Hold to blow", 20.0, 20.0)
  tab.finger_move("Hold to blow", 70.0, 30.0)
  tab.finger_down(fern, other_x, other_y, finger: 2)
  tab.finger_move("Hold to blow", 10.0, 10.0)
  tab.finger_up(finger: 2)
  expect frond_count(tab) == 10
  tap_with(tab, 2, "Undo", 20.0, 20.0)
  expect frond_count(tab) == 11 and is_blowing(tab)
}
