import test_tabs { BrowserTab, css, wait }
import ./colors { Color }
import ./helpers/reading { figures, last_minute }
import ./helpers/using { open_page }

with test_tabs

test "the hint's slider cuts the wandering" {
  set_time_limit(120s)

  tab = open_page()
  expect tab.texts(css("#hint-value")) == ["none"]
  wait(25s)
  blind = links_a_trip(tab)

  tab.type("Hint of distance", "15")
  expect tab.texts(css("#hint-value")) == ["1.5 a link"]

  // The parcels that had been wandering have to arrive, and then drop out of the last minute.
  wait(3m)
  expect 6.0 <= links_a_trip(tab) <= 12.0 and blind > 20.0
}

fn links_a_trip(tab: BrowserTab) -> F64 {
  last_minute(tab)[4].to_float() else panic("not a number")
}

test "sources make what their slider says, at each speed" {
  set_time_limit(120s)

  // Sources work by chance, so each run has to make enough for luck to even out.
  (speed, time, each_makes) = each(("Slow", 100s, 100), ("Normal", 20s, 100), ("Fast", 20s, 500))
  tab = open_page(showing: "Ledger")
  tab.type("Each source makes", "300")
  expect tab.texts(css("#supply-value")) == ["5.0 a second"]
  tab.click("Start again")
  tab.click(speed)
  wait(time)
  made = Color.all.sum(color => figures(tab, color).made)
  expect each_makes * 24 < made * 10 < each_makes * 36
}
