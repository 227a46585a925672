import test_tabs { css }
import ./driving { open_page, open_workshop, press_all, reopen_workshop }

with test_tabs

test "the page fits a phone" {
  tab = open_page()
  tab.resize(360, 640)
  expect not tab.overflows_horizontally(css("html"))
  dock = tab.bounding_box(css(".dock"))
  expect dock.y + dock.height <= 640.0
}

test "random clicks don't break the page" {
  set_time_limit(120s)
  open_page().run_random_steps(40)
}

test "random clicks in My ferns don't break the page, or damage a fern" {
  set_time_limit(120s)
  tab = open_workshop()
  press_all(tab, "n up up g up g")
  tab.run_random_steps(40)
  reopen_workshop(tab)
  expect tab.count(css(".notice")) == 0
}
