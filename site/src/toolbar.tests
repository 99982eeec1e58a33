import shading { vec2 }
import test_tabs { BrowserTab, css, wait }
import ./helpers/reading { Figures, figures, last_minute, verdict }
import ./helpers/using { drag, open_page }

with test_tabs

test "choosing a color picks up the source tool, which places a source of it" {
  set_time_limit(120s)

  tab = open_page(showing: "Ledger")
  tab.click("Add violet")
  expect tab.texts(css(".advice"))
    == ["Tap a stop to make it a source. Tap it again to make it plain."]
  drag(tab, [vec2(0, 0)])
  wait(5s)
  expect figures(tab, :violet).made > 10
}

test "pausing stops the count, and starting again clears it" {
  tab = open_page(showing: "Ledger")
  wait(5s)
  tab.click("Pause")
  paused = figures(tab, :gold)
  wait(5s)
  expect figures(tab, :gold) == paused and paused.made > 0

  tab.click("Start again")
  expect figures(tab, :gold) == Figures { made: 0, delivered: 0, out: 0 }
  expect last_minute(tab) == ["0", "0", "0", "–", "–"] and verdict(tab) == "Nothing to carry"
  tab.click("Play")
  wait(5s)
  expect figures(tab, :gold).made > 0
}

// The speed and the tool that are chosen, if the world is playing.
fn playing_with(tab: BrowserTab) -> List<Text> {
  expect tab.is_visible("Pause")
  tab.texts(css(":is([aria-label=Speed], .tools) [aria-pressed=true]"))
}

test "choosing a web plays it, shows every color, and keeps the speed and the tool, except on Blank" {
  tab = open_page(size: (1100, 700))
  for button in ["Ledger", "Fast", "Pour", "Gold", "Pause"] { tab.click(button) }
  expect tab.texts(css(".ledger [aria-pressed=true]")) == ["Gold"]
  tab.click("Ring")
  expect playing_with(tab) == ["Fast", "Pour"]
    and tab.count(css(".ledger [aria-pressed=true]")) == 0

  for button in ["Pause", "Blank"] { tab.click(button) }
  expect playing_with(tab) == ["Fast", "Draw"]
  for button in ["Pause", "Slow"] { tab.click(button) }
  expect playing_with(tab) == ["Slow", "Draw"]
}
