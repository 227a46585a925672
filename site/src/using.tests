import test_tabs { BrowserTab, css, role, wait }
import ./driving { click_at, is_painted, open_page, press_all, readings, seals }

with test_tabs

// The lowest fronds of the middle stem are 18 units long, and each has 16 leaflets of 3 units.
fn open_full_fern() -> BrowserTab {
  tab = open_page()
  tab.key_down("space")
  wait(11s)
  tab
}

test "a pinched frond stays out with all its air, until it's released" {
  tab = open_full_fern()
  expect is_painted(tab, 479.0, 346.0)
  click_at(tab, 321.0, 382.0)
  tab.key_up("space")
  wait(8s)
  expect seals(tab) == ["66 units", "blue frond 1, middle stem"]
  expect readings(tab) == ["12 / 198", "36 / 726", "18 / 384", "4 / 43", "0 / 68"]
  expect is_painted(tab, 254.0, 336.0) and not is_painted(tab, 479.0, 346.0)
  expect tab.is_visible("Peg, 7 left")

  tab.click("Release blue frond 1, middle stem")
  wait(3s)
  expect seals(tab).is_empty() and not is_painted(tab, 254.0, 336.0)
  expect readings(tab) == ["0 / 198", "0 / 726", "0 / 384", "0 / 43", "0 / 68"]
}

test "a pricked frond sinks halfway, and opens again when it's patched" {
  tab = open_full_fern()
  tab.click("Pin, 4 left")
  click_at(tab, 321.0, 382.0)
  wait(4s)
  expect readings(tab)[..2] == ["186 / 198", "714 / 726"]
  expect is_painted(tab, 321.0, 382.0) and not is_painted(tab, 254.0, 336.0)

  expect tab.is_visible("Patch blue frond 1, middle stem")
  click_at(tab, 321.0, 382.0)
  wait(2s)
  expect readings(tab)[..3] == ["198 / 198", "726 / 726", "384 / 384"]
}

test "a click on a pin's head takes that pin out, though it lies over another frond" {
  tab = open_full_fern()
  press_all(tab, "up h")
  wait(250ms)
  expect tab.color_at(css("#fern"), 358.0, 265.0).r == 0xf5
  click_at(tab, 358.0, 265.0)
  expect tab.texts(role(:status)).has("Patched middle stem.") and tab.is_visible("Pin, 4 left")
}

test "a click on a peg's count releases that peg, though it lies over another frond" {
  tab = open_page()
  tab.reload()
  wait(1s)
  click_at(tab, 335.0, 322.0)
  expect seals(tab) == ["66 units", "blue frond 2, middle stem"]
}
