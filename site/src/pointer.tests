import random
import test_tabs { BrowserTab, css, wait }
import ./driving {
  bud_place, is_blowing, levels, open_page, open_phone, press_all, seals, tap_with,
}
import ./rules/shape { BudNumber, Site }

with test_tabs

const fern = css("#fern")

// The fern doesn't sway, so a test can count on where each coil is.
fn open_still_phone() -> BrowserTab {
  tab = open_phone(390, 664)
  tab.set_reduced_motion(true)
  tab
}

fn open_with_twelve_fronds() -> BrowserTab {
  tab = open_still_phone()
  tab.tap("My ferns")
  press_all(tab, "s up")
  for _ in 0..12 { press_all(tab, "up g") }
  tab.tap("Snip")
  wait(250ms)
  tab
}

// Each is large, and they're all that's yellow.
fn frond_count(tab: BrowserTab) -> Int { levels(tab)[0].capacity / 50 }

fn frond_place(tab: BrowserTab, bud: BudNumber) -> (F64, F64) {
  bud_place(tab, Site { place: :middle, bud })
}

// A swipe from the sky onto a frond, a spread, and a spread with one finger still. There's a frond
// at that place, and for 30 pixels to its right.
fn swipe_and_spread(tab: BrowserTab, x: F64, y: F64) {
  tab.finger_down(fern, 10.0, y)
  tab.finger_move(fern, x, y)
  tab.finger_up()

  for (from, to) in [(x + 20.0, x), (x, x)] {
    tab.finger_down(fern, from, y)
    tab.finger_down(fern, x + 30.0, y, finger: 2)
    tab.finger_move(fern, to, y)
    tab.finger_move(fern, x + 60.0, y, finger: 2)
    for finger in [1, 2] { tab.finger_up(finger: finger) }
  }
}

test "a swipe or a spread snips nothing" {
  tab = open_with_twelve_fronds()
  (x, y) = frond_place(tab, 4)
  swipe_and_spread(tab, x, y)
  expect frond_count(tab) == 12
  tap_with(tab, 1, fern, x, y)
  expect frond_count(tab) == 11
}

test "a swipe or a spread puts no peg on a fern in the garden" {
  tab = open_still_phone()
  for choice in ["Start over", "Keep blowing"] { tab.tap(choice) }
  tab.scroll_by(fern, 0.0, -1000.0)
  wait(11s)
  swipe_and_spread(tab, 170.0, 180.0)
  expect seals(tab).is_empty()
  tap_with(tab, 1, fern, 170.0, 180.0)
  expect seals(tab).size == 2
}

test "a tap may slip a little, and a finger that's blowing may slide about" {
  tab = open_with_twelve_fronds()
  (x, y) = frond_place(tab, 4)
  tab.finger_down(fern, x, y)
  tab.finger_move(fern, x - 8.0, y)
  tab.finger_up()
  expect frond_count(tab) == 11

  (other_x, other_y) = frond_place(tab, 7)
  tab.finger_down("Hold to blow", 20.0, 20.0)
  tab.finger_move("Hold to blow", 70.0, 30.0)
  tab.finger_down(fern, other_x, other_y, finger: 2)
  tab.finger_move("Hold to blow", 10.0, 10.0)
  tab.finger_up(finger: 2)
  expect frond_count(tab) == 10
  tap_with(tab, 2, "Undo", 20.0, 20.0)
  expect frond_count(tab) == 11 and is_blowing(tab)
}

// One finger's time on the fern, in turns.
data Stay { finger: Int, from: Int, to: Int? = none, has_strayed: Bool = false }

// In each turn a finger lands if it's up. Otherwise it's lifted, or slides along its frond. They're
// drawn here and not as parameters, so that one page can try many.
test "whatever three fingers do, just those that tap snip a frond" {
  set_time_limit(120s)
  is_blowing_too = each(false, true)
  tab = open_with_twelve_fronds()

  // They're level with each other, or the browser would take some of their moves for a scroll.
  (middle, y) = frond_place(tab, 4)
  places = [-20.0, 0.0, 70.0].map(offset => middle.round() + offset)
  if is_blowing_too { tab.finger_down("Hold to blow", 20.0, 20.0, finger: 4) }
  var dice = random.new(if is_blowing_too { 1 } else { 2 }), stays = List<Stay>()
  for now in 0..72 {
    finger = 1 + dice.below(3)
    x = places[finger - 1]
    at = stays.find_where(it => it.finger == finger and it.to is none) else {
      tab.finger_down(fern, x, y, finger: finger)
      stays.push(Stay { finger, from: now })
      continue
    }

    if [0.0, 8.0, 16.0, 17.0, 30.0].get(dice.below(12)) is some(distance) {
      tab.finger_move(fern, x - distance, y, finger: finger)
      if distance > 16.0 { stays[at].has_strayed = true }
      continue
    }

    tab.finger_up(finger: finger)
    stays[at].to = now
    is_tap = not stays.any(it => it.has_strayed and (it.to else now) > stays[at].from)
    expect frond_count(tab) == if is_tap { 11 } else { 12 }
    if is_tap { tab.press("z") }
  }
}

test "a spread with one finger off the fern snips nothing, and the next tap does" {
  tab = open_with_twelve_fronds()
  (x, y) = frond_place(tab, 4)
  tab.finger_down("Hold to blow", 20.0, 20.0)
  tab.finger_down(css(".notes > p"), 20.0, 5.0, finger: 2)
  tab.finger_down(fern, x, y, finger: 3)
  tab.finger_move(css(".notes > p"), 80.0, 5.0, finger: 2)
  for finger in [2, 3] { tab.finger_up(finger: finger) }
  expect frond_count(tab) == 12
  tap_with(tab, 2, fern, x, y)
  expect frond_count(tab) == 11
}

test "a drag up the fern scrolls the page, and the next tap snips" {
  tab = open_with_twelve_fronds()
  (x, y) = frond_place(tab, 4)
  tab.finger_down(fern, x, y)
  tab.finger_move(fern, x, y - 60.0)
  tab.finger_up()
  expect frond_count(tab) == 12 and tab.bounding_box(fern).y < 0.0
  tap_with(tab, 1, fern, x, y)
  expect frond_count(tab) == 11
}

test "one finger pinches while another blows, and a scroll or a tap on the sky does nothing" {
  tab = open_page()
  tab.finger_down("Hold to blow", 20.0, 20.0)
  wait(3s)
  for (x, y) in [(100.0, 150.0), (321.0, 382.0)] { tap_with(tab, 2, css("#fern"), x, y) }

  tab.finger_down(css("#fern"), 420.0, 390.0, finger: 2)
  tab.cancel_touch()
  expect seals(tab) == ["66 units", "blue frond 1, middle stem"]
}

test "one finger picks up the pin and pricks a frond, while another blows" {
  tab = open_page()
  tab.finger_down("Hold to blow", 20.0, 20.0)
  wait(3s)
  tap_with(tab, 2, "Pin, 4 left", 20.0, 20.0)
  tap_with(tab, 2, css("#fern"), 321.0, 382.0)
  expect seals(tab).is_empty() and tab.is_visible("Pin, 3 left")
}

test "each button does for a second finger what it does for the mouse, during a breath" {
  set_time_limit(180s)
  (mode, buttons) = each(
    ("Garden", "button:not(.blow)"),
    ("Tricks", ".notes button"),
    ("My ferns", ".crafts button"),
  )
  tab = open_page()
  reopen(tab, mode)
  for box in tab.bounding_boxes(css(buttons)) {
    (x, y) = (box.x + box.width / 2.0, box.y + box.height / 2.0)
    tab.key_down("space")
    tab.point_at(css("main"), x, y)
    tab.pointer_down()
    tab.pointer_up()
    tab.key_up("space")
    after_click = tab.screen()

    reopen(tab, mode)
    tab.finger_down("Hold to blow", 20.0, 20.0)
    tap_with(tab, 2, css("main"), x, y)
    tab.finger_up()
    expect tab.screen() == after_click
    reopen(tab, mode)
  }
}

// The mute button and her ferns would outlast the reload, and each try has to start the same.
fn reopen(tab: BrowserTab, mode: Str) {
  for key in tab.stored_keys(:local) { tab.store(:local, key, none, is_heard: false) }
  tab.reload()
  tab.click(mode)
}
