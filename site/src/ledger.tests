import shading { vec2 }
import test_tabs { css, wait }
import ./helpers/reading { Figures, figures }
import ./helpers/using { drag, open_page }
import ./helpers/webs { middle_of_link }

with test_tabs

test "the ledger balances for every color, and violet has no source" {
  tab = open_page(showing: "Ledger")
  wait(20s)
  for color in [Color.coral, :gold, :aqua] {
    seen = figures(tab, color)
    expect seen.made == seen.delivered + seen.out and seen.out > seen.delivered > 0
  }

  expect figures(tab, :violet) == Figures { made: 0, delivered: 0, out: 0 }
}

test "a color stays pressed in the ledger until another color is added to the web" {
  set_time_limit(120s)

  tab = open_page(size: (1100, 700))
  for button in ["Pause", "Ledger", "Gold", "Pour", "Add gold"] { tab.click(button) }
  drag(tab, [vec2(0, 0)])
  tab.click("Cut")
  drag(tab, [middle_of_link(:meadow, 0)])
  expect tab.texts(css(".verdict > span")) == ["Gold, last minute"]

  for button in ["Pour", "Add violet"] { tab.click(button) }
  expect tab.texts(css(".verdict > span")) == ["Gold, last minute"]
  drag(tab, [vec2(0, 0)])
  expect tab.texts(css(".verdict > span")) == ["Last minute"]
}
