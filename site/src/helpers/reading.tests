// Helpers for tests that read what the page says.
import test_tabs { BrowserTab, css }
import ../colors { Color }

pub data Figures { made: Int, delivered: Int, out: Int }

pub fn figures(tab: BrowserTab, color: Color) -> Figures {
  words = tab.texts(css(".ledger tbody tr"))[Int(color)].words().list()
  expect words[0] == color.label
  Figures { made: number(words[1]), delivered: number(words[2]), out: number(words[3]) }
}

// Asked for, delivered, turned away, seconds and links.
pub fn last_minute(tab: BrowserTab) -> List<Text> { tab.texts(css(".figures dd")) }

pub fn verdict(tab: BrowserTab) -> Text { tab.texts(css(".verdict strong"))[0] }

// What the chart's latest step says was changed.
pub fn changed(tab: BrowserTab) -> Text {
  tab.press_in(css(".chart svg"), "end")
  tab.texts(css(".step .changed"))[0]
}

pub fn number(text: Str) -> Int { text.replace(",", "").to_int() else panic("not a number") }

pub fn is_in_view(tab: BrowserTab, selector: Str, width: F64, height: F64) -> Bool {
  box = tab.bounding_box(css(selector))
  0.0 <= box.x < box.x + box.width <= width and 0.0 <= box.y < box.y + box.height <= height
}
