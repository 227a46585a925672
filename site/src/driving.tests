// Helpers that the page's tests share.
import test_tabs { BrowserTab, css, open_tab }

pub fn open_page() -> BrowserTab {
  tab = open_tab("/")
  tab.resize(1100, 700)
  tab.set_frame_rate(4)
  tab
}

pub fn readings(tab: BrowserTab) -> List<Text> { tab.texts(css(".gauges .reading")) }

pub fn is_blowing(tab: BrowserTab) -> Bool { tab.is_visible(css(".blow.held")) }
