import test_tabs { css, open_tab, wait }
import ./driving { gauges, open_page, open_workshop, press_all, reopen_workshop, seals }

with test_tabs

test "README.md's example of play goes just as it says" {
  set_time_limit(120s)
  tab = open_tab("/")
  tab.set_frame_rate(4)
  tab.click("My ferns")
  expect gauges(tab) == "green 0 / 40"
  press_all(tab, "up up g")
  tab.key_down("space")
  wait(9s)
  expect gauges(tab) == "yellow 34 / 34, green 40 / 40"

  tab.press("p")
  tab.key_up("space")
  wait(3s)
  expect gauges(tab) == "yellow 34 / 34, green 3 / 40"
  expect seals(tab) == ["34 units", "yellow frond 1"]
  tab.press("p")
  wait(3s)
  expect gauges(tab) == "yellow 0 / 34, green 0 / 40" and seals(tab).is_empty()
}

test "the page fits a phone" {
  tab = open_page()
  tab.resize(360, 640)
  expect not tab.overflows_horizontally(css("html"))
  dock = tab.bounding_box(css(".dock"))
  expect dock.y + dock.height <= 640.0
}

test "random clicks don't break the page" {
  set_time_limit(120s)
  open_page().run_random_steps(40)
}

test "random clicks in My ferns don't break the page, or damage a fern" {
  set_time_limit(120s)
  tab = open_workshop()
  press_all(tab, "n up up g up g")
  tab.run_random_steps(40)
  reopen_workshop(tab)
  expect tab.count(css(".notice")) == 0
}
