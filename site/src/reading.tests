// Helpers for tests that read what the page says.
import test_tabs { BrowserTab, css, open_blank_tab, open_tab }
import ./colors { Color }

// A tab with no GPU, which is quick. The world runs in it all the same.
pub fn open_plain(showing: Str = "Ledger") -> BrowserTab {
  tab = open_tab("/")
  tab.set_frame_rate(4)
  tab.click(showing)
  tab
}

pub fn open_sized(width: Int, height: Int, has_touch: Bool = false) -> BrowserTab {
  tab = open_blank_tab()
  if has_touch { tab.add_touch_screen() }
  tab.resize(width, height)
  tab.set_frame_rate(4)
  tab.visit("/")
  tab
}

pub data Figures { made: Int, delivered: Int, out: Int }

pub fn figures(tab: BrowserTab, color: Color) -> Figures {
  words = tab.texts(css(".ledger tbody tr"))[Int(color)].words().list()
  expect words[0] == color.label
  Figures { made: number(words[1]), delivered: number(words[2]), out: number(words[3]) }
}

// Asked for, delivered, turned away, seconds and links.
pub fn last_minute(tab: BrowserTab) -> List<Text> { tab.texts(css(".figures dd")) }

pub fn verdict(tab: BrowserTab) -> Text { tab.texts(css(".verdict strong"))[0] }

// What the chart's latest step says was changed.
pub fn changed(tab: BrowserTab) -> Text {
  tab.press_in(css(".chart svg"), "end")
  tab.texts(css(".step .changed"))[0]
}

pub fn number(text: Str) -> Int { text.replace(",", "").to_int() else panic("not a number") }
