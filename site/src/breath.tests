import test_tabs { css, role, wait }
import ./driving { is_blowing, open_page, readings }

with test_tabs

test "holding Space blows air in, and letting go lets it all out" {
  tab = open_page()
  at_rest = readings(tab)
  tab.key_down("space")
  wait(2s)
  expect is_blowing(tab) and readings(tab) != at_rest
  tab.key_up("space")
  wait(2s)
  expect not is_blowing(tab) and readings(tab) == at_rest
}

test "a breath lasts until both the key and the button are let go" {
  tab = open_page()
  tab.key_down("space")
  tab.point_at("Hold to blow", 20.0, 20.0)
  tab.pointer_down()
  tab.key_up("space")
  tab.point_at(css("h1"), 5.0, 5.0)
  expect is_blowing(tab)
  tab.pointer_up()
  expect not is_blowing(tab)
}

test "a breath ends if the tab is left, or the touch is canceled" {
  tab = open_page()
  tab.key_down("space")
  tab.hide()
  tab.show()
  expect not is_blowing(tab)

  tab.finger_down("Hold to blow", 20.0, 20.0)
  expect is_blowing(tab)
  tab.cancel_touch()
  expect not is_blowing(tab)
}

test "a breath ends if Space is let go while the help is open" {
  tab = open_page()
  tab.key_down("space")
  tab.click("How it works")
  expect tab.is_visible(role(:dialog))
  tab.key_up("space")
  tab.click("Back to the fern")
  expect not is_blowing(tab) and not tab.is_visible(role(:dialog))
}
