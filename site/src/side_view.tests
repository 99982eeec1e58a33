import test_tabs { css, wait }
import ./helpers/using { open_page }

with test_tabs

test "the side view has a hill for each color that has a sink, standing on the hint" {
  tab = open_page(showing: "Ledger")
  tab.click("Hills")
  expect tab.count(css(".side-view g")) == 3
  for button in ["Ledger", "Gold", "Hills"] { tab.click(button) }
  expect tab.count(css(".side-view g")) == 1 and tab.count(css(".side-view .ink-gold")) == 1

  // The farthest stop is 11 links from the sink, where a hint of 1 is 11 parcels out of 15.
  tab.click("Two roads")
  tab.click("Pause")
  tab.type("Hint of distance", "10")
  wait(1s)
  expect tab.texts(css(".axis span")) == ["11 links away", "dashed: the hint", "sink"]
  expect tab.texts(css(".side-view text")) == ["15 parcels high"]
  ground = (tab.attribute(css(".side-view .ground"), "points") else "").words().list()
  expect ground.first() == "296.0,104.0" and ground.last() == "0.0,27.7"

  tab.click("Blank")
  expect tab.is_visible("Link a sink to some stops, and its slope will show here.")
}
