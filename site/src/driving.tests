// Helpers that the page's tests share.
import test_tabs { BrowserTab, css, open_tab }

// The fern doesn't sway here, so a test can count on where each coil is.
pub fn open_page() -> BrowserTab {
  tab = open_tab("/")
  tab.resize(1100, 700)
  tab.set_frame_rate(4)
  tab.set_reduced_motion(true)
  tab.click("Start over")
  tab
}

pub fn readings(tab: BrowserTab) -> List<Text> { tab.texts(css(".gauges .reading")) }

pub fn is_blowing(tab: BrowserTab) -> Bool { tab.is_visible(css(".blow.held")) }

pub fn seals(tab: BrowserTab) -> List<Text> { tab.texts(css(".seals strong, .seals small")) }

pub fn click_at(tab: BrowserTab, x: F64, y: F64) {
  tab.point_at(css("#fern"), x, y)
  tab.pointer_down()
  tab.pointer_up()
}

pub fn tap_with(tab: BrowserTab, finger: Int, target: Str, x: F64, y: F64) {
  tab.finger_down(target, x, y, finger: finger)
  tab.finger_up(finger: finger)
}

// The fern's canvas is clear wherever the scenery shows through.
pub fn is_painted(tab: BrowserTab, x: F64, y: F64) -> Bool {
  tab.color_at(css("#fern"), x, y).a == 255
}

// Presses each of the keys, which are written with spaces between them.
pub fn press_all(tab: BrowserTab, names: Str) {
  for name in names.split(' ') { tab.press(name) }
}
