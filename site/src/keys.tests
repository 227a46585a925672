import test_tabs { css, role, wait }
import ./driving { is_blowing, open_page, press_all, seals }

with test_tabs

test "the keys alone can pinch a frond and prick it" {
  tab = open_page()
  tab.press("k")
  wait(3s)
  press_all(tab, "up up up down p")
  expect seals(tab) == ["66 units", "blue frond 1, middle stem"]
  expect not tab.is_visible("with a pinhole")

  // Half of the frond is 9 units, and has 8 leaflets of 3.
  press_all(tab, "k h")
  wait(3s)
  expect seals(tab) == ["33 units", "blue frond 1, middle stem"]
  expect tab.is_visible("with a pinhole")
}

test "a key that's held down pinches only once" {
  tab = open_page()
  tab.press("up")
  tab.key_down("p")
  tab.key_repeat("p")
  expect seals(tab) == ["0 units", "middle stem"]
}

test "the page says so when the pins run out" {
  tab = open_page()
  tab.press("k")
  wait(3s)
  for _ in 0..5 { press_all(tab, "up h") }
  expect tab.is_visible("Pin, 0 left") and tab.is_visible("You have no pin to spare.")
}

test "a pinhole can be patched after its frond has been wound up again" {
  tab = open_page()
  tab.press("k")
  wait(1s)
  press_all(tab, "up up h k escape")
  wait(2s)
  expect tab.is_visible("Pin, 3 left")

  press_all(tab, "up up")
  expect tab.texts(css(".offer")) == ["Patch blue frond 1, middle stem"]
  tab.press("p")
  expect seals(tab).is_empty() and tab.is_visible("That coil is still wound up inside its stem.")
  tab.press("h")
  expect tab.is_visible("Pin, 4 left")
}

test "Space doesn't press the button that has the focus" {
  tab = open_page()
  tab.click("Keep blowing")
  tab.press("space")
  expect is_blowing(tab)
  tab.click("Keep blowing")
  expect not is_blowing(tab)
}

test "the help stays open when a Space that was blowing is let go, and the next one closes it" {
  tab = open_page()
  tab.key_down("space")
  tab.click("How it works")
  tab.key_repeat("space")
  tab.key_up("space")
  expect tab.is_visible(role(:dialog))
  tab.press_in("Back to the fern", "space")
  expect not tab.is_visible(role(:dialog))
}

test "a key that holds the breath presses no button, wherever a click moves the focus" {
  set_time_limit(120s)
  key = each("space", "enter")
  tab = open_page()
  for box in tab.bounding_boxes(css("button:not(.blow)")) {
    tab.click("Garden")
    tab.focus("Hold to blow")
    tab.key_down(key)
    tab.point_at(css("main"), box.x + box.width / 2.0, box.y + box.height / 2.0)
    tab.pointer_down()
    tab.pointer_up()
    after_click = tab.screen()

    tab.key_repeat(key)
    tab.key_up(key)
    expect tab.screen() == after_click
    tab.press("escape")
  }
}
