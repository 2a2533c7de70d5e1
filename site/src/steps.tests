// Steps that the page tests share.
import test_tabs { BrowserTab, css, open_blank_tab, wait }

// Painting is slow in a test, so there are few frames.
pub fn open_game() -> BrowserTab {
  tab = open_blank_tab()
  tab.set_frame_rate(2)
  tab.visit("/")
  tab
}

pub fn choose(tab: BrowserTab, place: Str) { tab.click(css(".choice strong", text: place)) }

pub fn march(tab: BrowserTab) {
  tab.click(css("#march"))
  wait(450ms)
}

pub fn march_to(tab: BrowserTab, place: Str) {
  choose(tab, place)
  march(tab)
}

pub fn bill(tab: BrowserTab) -> Text { tab.texts(css(".bill :is(dt, dd, p)")).join(" ") }
