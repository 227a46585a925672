import test_tabs { BrowserTab, css, wait }
import ./driving { is_blowing, open_page, readings, tap_with }

with test_tabs

test "holding Space blows air in, and letting go lets it all out" {
  tab = open_page()
  at_rest = readings(tab)
  tab.key_down("space")
  wait(2s)
  expect is_blowing(tab) and readings(tab) != at_rest
  tab.key_up("space")
  wait(2s)
  expect not is_blowing(tab) and readings(tab) == at_rest
}

test "a breath lasts until both the key and the button are let go" {
  tab = open_page()
  tab.key_down("space")
  tab.point_at("Hold to blow", 20.0, 20.0)
  tab.pointer_down()
  tab.key_up("space")
  tab.point_at(css("h1"), 5.0, 5.0)
  expect is_blowing(tab)
  tab.pointer_up()
  expect not is_blowing(tab)
}

test "Space doesn't press the button that has the focus" {
  tab = open_page()
  tab.click("Keep blowing")
  tab.press("space")
  expect is_blowing(tab)
  tab.click("Keep blowing")
  expect not is_blowing(tab)
}

test "a breath ends if the tab is left, or the touch is canceled" {
  tab = open_page()
  tab.key_down("space")
  tab.hide()
  tab.show()
  expect not is_blowing(tab)

  tab.finger_down("Hold to blow", 20.0, 20.0)
  expect is_blowing(tab)
  tab.cancel_touch()
  expect not is_blowing(tab)
}

test "the page fits a phone" {
  tab = open_page()
  tab.resize(360, 640)
  expect not tab.overflows_horizontally(css("html"))
  dock = tab.bounding_box(css(".dock"))
  expect dock.y + dock.height <= 640.0
}

// What the page shows after a tap on the button at this position, during a breath.
fn screen_after_tap(tab: BrowserTab, mode: Str, position: Int, is_held_by_finger: Bool) -> Text {
  tab.reload()
  tab.click(mode)
  button = tab.bounding_boxes(css("button:not(.blow)"))[position]
  if is_held_by_finger {
    tab.finger_down("Hold to blow", 20.0, 20.0)
  } else {
    tab.key_down("space")
  }

  tap_with(tab, 2, css("main"), button.x + button.width / 2.0, button.y + button.height / 2.0)
  if is_held_by_finger { tab.finger_up() } else { tab.key_up("space") }
  tab.screen()
}

test "each button does the same for a tap, whether a key or another finger holds the breath" {
  set_time_limit(120s)
  mode = each("Garden", "Tricks")
  tab = open_page()
  tab.reload()
  tab.click(mode)
  for position in 0..tab.count(css("button:not(.blow)")) {
    expect screen_after_tap(tab, mode, position, true)
      == screen_after_tap(tab, mode, position, false)
  }
}
