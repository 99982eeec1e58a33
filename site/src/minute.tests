import shading { vec2 }
import test_tabs { css, wait }
import ./helpers/reading { last_minute, verdict }
import ./helpers/using { drag, open_page }

with test_tabs

test "the page gives the figures and the verdict for three parcels, by the world's clock" {
  set_time_limit(120s)

  (speed, second) = each(("Slow", 5s), ("Normal", 1s))
  tab = open_page()
  tab.click("Blank")
  tab.click("Pause")
  drag(tab, [vec2(0, 0), vec2(14, 0)])
  tab.click("Sink")
  drag(tab, [vec2(14, 0)])
  tab.click("Start again")
  tab.click("Pour")
  for _ in 0..3 { drag(tab, [vec2(0, 0)]) }

  tab.click(speed)
  wait(second * 3 / 2)
  expect last_minute(tab) == ["3", "2", "0", "0.6", "1.0"] and verdict(tab) == "Piles are growing"
  wait(second)
  expect last_minute(tab) == ["3", "3", "0", "0.8", "1.0"] and verdict(tab) == "Keeping up"
  tab.click("Fast")
  wait(12s)
  expect last_minute(tab) == ["0", "0", "0", "–", "–"] and verdict(tab) == "Nothing to carry"
}

test "while a color is pressed, the figures and the verdict are its own" {
  tab = open_page(showing: "Ledger")
  tab.click("Meadow")
  wait(60500ms)
  tab.click("Pause")
  all = last_minute(tab)
  expect all[..3] == ["1,084", "401", "0"] and verdict(tab) == "Piles are growing"
  expect tab.texts(css(".figures dt"))
    == ["asked for", "delivered", "turned away", "seconds a trip", "links a trip"]

  tab.click("Aqua")
  expect last_minute(tab)[..3] == ["359", "146", "0"] and last_minute(tab)[3] != all[3]
  expect tab.texts(css(".verdict > span")) == ["Aqua, last minute"]
  tab.click("Violet")
  expect verdict(tab) == "Nothing to carry"
  tab.click("Violet")
  expect last_minute(tab) == all
}

test "an overloaded Maze says that it's turning parcels away" {
  tab = open_page()
  tab.click("Maze")
  tab.type("Each source makes", "600")
  wait(20s)
  expect verdict(tab) == "Turning parcels away" and last_minute(tab)[2] != "0"
}
