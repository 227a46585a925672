// The field for her fern's name: which keys it keeps, and when she has left it.
import test_tabs { BrowserTab, css, wait }
import ./driving {
  bud_place, click_at, click_bud, click_stem, gauges, grow, is_blowing, open_workshop, press_all,
  reopen_workshop, seals, tap_with,
}
import ./rules/shape { Place, Site }

with test_tabs

test "a name may have spaces and the letters of shortcuts in it" {
  tab = open_workshop()
  tab.press("up")
  tab.type("Name", "")
  for key in ["k", "p", "space", "n", "1"] { tab.press(key) }
  expect tab.value("Name") == "kp n1" and gauges(tab) == "green 0 / 40"
  expect not is_blowing(tab) and seals(tab).is_empty()
  press_all(tab, "enter k")
  expect tab.value("Name") == "kp n1" and is_blowing(tab)
}

test "Z undoes nothing while she's in the name" {
  tab = open_workshop()
  tab.press("n")
  tab.type("Name", "Bu")
  tab.press("z")
  expect tab.value("Name") == "Buz"
  tab.press("ctrl+z")
  expect gauges(tab) == "yellow 0 / 40, green 0 / 40"
}

type Press = mouse | finger | second_finger

fn press_fern(tab: BrowserTab, how: Press, x: F64, y: F64) {
  if how == :mouse { return click_at(tab, x, y) }
  if how == :second_finger { tab.finger_down("Hold to blow", 20.0, 20.0) }
  tap_with(tab, 2, css("#fern"), x, y)
  if how == :second_finger { tab.finger_up() }
}

test "any click or tap on her fern leaves its name, with any tool" {
  set_time_limit(120s)
  how = each(Press.mouse, Press.finger, Press.second_finger)
  tab = open_workshop()
  for number, tool in tab.bounding_boxes(css(".crafts [aria-pressed], .tools button")) {
    tab.point_at(css("main"), tool.x + 20.0, tool.y + 20.0)
    tab.pointer_down()
    tab.pointer_up()
    for (x, y) in [(30.0, 90.0), bud_place(tab, Site { place: :middle, bud: 4 })] {
      tab.type("Name", "{number}")
      press_fern(tab, how, x, y)
      tab.key_down("space")
      expect is_blowing(tab) and tab.value("Name") == "{number}"
      tab.key_up("space")
    }
  }
}

test "a snip leaves her fern's name, so Z undoes it and Space blows" {
  tab = open_workshop()
  grow(tab, "large", "yellow", 6)
  tab.click("Snip")
  tab.type("Name", "toots")
  click_bud(tab, 6)
  expect gauges(tab) == "green 0 / 40"
  tab.press(each("z", "ctrl+z"))
  expect gauges(tab) == "yellow 0 / 50, green 0 / 40"
  tab.key_down("space")
  expect is_blowing(tab) and tab.value("Name") == "toots"
  tab.key_up("space")
  reopen_workshop(tab)
  expect tab.value("Name") == "toots"
}

test "the question about a stem waits for her answer, and doesn't put her back in the name" {
  tab = open_workshop()
  press_all(tab, "up up g n")
  tab.click("Snip")
  tab.type("Name", "toots")
  wait(250ms)
  click_stem(tab, [Place.middle, :left])
  tab.press("ctrl+z")
  wait(1s)
  expect tab.is_focused("Keep it") and gauges(tab) == "yellow 0 / 74, green 0 / 40"
  tab.click("Snip it")
  expect gauges(tab) == "yellow 0 / 40"
  tab.press("z")
  expect gauges(tab) == "yellow 0 / 74, green 0 / 40" and tab.value("Name") == "toots"
}
