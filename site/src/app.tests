import test_tabs { BrowserTab, css, wait }
import ./driving { is_blowing, open_page, readings, tap_with }

with test_tabs

test "holding Space blows air in, and letting go lets it all out" {
  tab = open_page()
  at_rest = readings(tab)
  tab.key_down("space")
  wait(2s)
  expect is_blowing(tab) and readings(tab) != at_rest
  tab.key_up("space")
  wait(2s)
  expect not is_blowing(tab) and readings(tab) == at_rest
}

test "a breath lasts until both the key and the button are let go" {
  tab = open_page()
  tab.key_down("space")
  tab.point_at("Hold to blow", 20.0, 20.0)
  tab.pointer_down()
  tab.key_up("space")
  tab.point_at(css("h1"), 5.0, 5.0)
  expect is_blowing(tab)
  tab.pointer_up()
  expect not is_blowing(tab)
}

test "Space doesn't press the button that has the focus" {
  tab = open_page()
  tab.click("Keep blowing")
  tab.press("space")
  expect is_blowing(tab)
  tab.click("Keep blowing")
  expect not is_blowing(tab)
}

test "a breath ends if the tab is left, or the touch is canceled" {
  tab = open_page()
  tab.key_down("space")
  tab.hide()
  tab.show()
  expect not is_blowing(tab)

  tab.finger_down("Hold to blow", 20.0, 20.0)
  expect is_blowing(tab)
  tab.cancel_touch()
  expect not is_blowing(tab)
}

test "the page fits a phone" {
  tab = open_page()
  tab.resize(360, 640)
  expect not tab.overflows_horizontally(css("html"))
  dock = tab.bounding_box(css(".dock"))
  expect dock.y + dock.height <= 640.0
}

test "each button does for a second finger what it does for the mouse, during a breath" {
  set_time_limit(180s)
  (mode, buttons) = each(
    ("Garden", "button:not(.blow)"),
    ("Tricks", ".notes button"),
    ("My ferns", ".crafts button"),
  )
  tab = open_page()
  reopen(tab, mode)
  for box in tab.bounding_boxes(css(buttons)) {
    (x, y) = (box.x + box.width / 2.0, box.y + box.height / 2.0)
    tab.key_down("space")
    tab.point_at(css("main"), x, y)
    tab.pointer_down()
    tab.pointer_up()
    tab.key_up("space")
    after_click = tab.screen()

    reopen(tab, mode)
    tab.finger_down("Hold to blow", 20.0, 20.0)
    tap_with(tab, 2, css("main"), x, y)
    tab.finger_up()
    expect tab.screen() == after_click
    reopen(tab, mode)
  }
}

// The mute button and her ferns would outlast the reload, and each try has to start the same.
fn reopen(tab: BrowserTab, mode: Str) {
  for key in tab.stored_keys(:local) { tab.store(:local, key, none, is_heard: false) }
  tab.reload()
  tab.click(mode)
}
