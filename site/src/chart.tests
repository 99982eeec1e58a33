import shading { vec2 }
import test_tabs { BrowserTab, css, wait }
import ./helpers/reading { last_minute, number }
import ./helpers/using { drag, open_page, point_at }

with test_tabs

fn chosen_text(tab: BrowserTab) -> Text { tab.texts(css(".step"))[0] }

fn drawn(tab: BrowserTab, selector: Str, name: Str) -> F64 {
  tab.attribute(css(selector), name)?.to_float() else panic("not a number")
}

test "a step gives its own figures, and what was changed in it" {
  set_time_limit(120s)

  tab = open_page()
  tab.click("Blank")
  tab.click("Pause")
  drag(tab, [vec2(0, 0), vec2(14, 0)])
  tab.click("Sink")
  drag(tab, [vec2(14, 0)])
  tab.click("Start again")
  expect tab.count(css(".column")) == 0
  expect chosen_text(tab) == "The chart fills in as the world runs."

  tab.click("Pour")
  for _ in 0..3 { drag(tab, [vec2(0, 0)]) }
  tab.click("Play")
  wait(22500ms)
  tab.click("Pause")
  for hint in ["20", "5"] { tab.type("Hint of distance", hint) }
  expect tab.count(css(".column")) == 3 and tab.count(css(".column .mark")) == 2

  tab.press_in(css(".chart svg"), "home")
  expect chosen_text(tab)
    == "0:00 to 0:10. 3 asked for, 3 delivered, 0 turned away. Average trip 0.8 seconds, 1.0 links. Poured 3 violet"
  tab.press("right")
  expect chosen_text(tab)
    == "0:10 to 0:20. 0 asked for, 0 delivered, 0 turned away. Average trip – seconds, – links."
  for _ in 0..2 { tab.press("right") }
  expect chosen_text(tab).starts_with("0:20 to 0:30, so far. ")
  expect tab.texts(css(".step .changed")) == ["Hint 0.5"]

  tab.click("Start again")
  tab.click("Play")
  wait(25s)
  expect tab.count(css(".column .mark")) == 0 and tab.count(css(".chosen")) == 0
}

test "a step is drawn to the scale that the chart gives" {
  tab = open_page()
  tab.click("Maze")
  tab.type("Each source makes", "600")
  tab.type("Hint of distance", "10")
  wait(60500ms)
  tab.press_in(css(".chart svg"), "end")
  words = tab.texts(css(".step .counts"))[0].words().list()
  (asked, delivered, turned_away) = (number(words[0]), number(words[3]), number(words[5]))
  seconds = words[10].to_float() else panic("not a number")
  expect delivered == 25 and turned_away > 50
  expect tab.texts(css(".scale text"))
    == ["Parcels in each 10 seconds", "up to 150", "Average trip", "up to 30 seconds"]

  // The counts have 62 units of height above 76, and the trips have 34 above 128.
  for (seen, expected) in [
    (drawn(tab, ".chosen .delivered", "height") / 62.0 * 150.0, F64(delivered)),
    (drawn(tab, ".chosen .turned-away", "height") / 62.0 * 150.0, F64(turned_away)),
    ((75.0 - drawn(tab, ".chosen .asked", "y")) / 62.0 * 150.0, F64(asked)),
    ((128.0 - drawn(tab, ".chosen .trip", "cy")) / 34.0 * 30.0, seconds),
  ] {
    expect (seen - expected).abs() < 0.06
  }
}

test "a pointer or a finger chooses the nearest step, which stays chosen as the chart moves" {
  set_time_limit(120s)

  tab = open_page(has_touch: true)
  tab.click("Pause")
  chart = css(".chart svg")
  across = tab.bounding_box(chart).width / 31.0

  // The first screen has had 20 seconds, which are in the two slots before the last.
  tab.point_at(chart, across * 29.5, 40.0)
  expect tab.count(css(".chosen")) == 0
  tab.pointer_down()
  expect chosen_text(tab).starts_with("0:10 to 0:20. ")
  tab.point_at(chart, across * 3.0, 40.0)
  tab.pointer_up()
  expect chosen_text(tab).starts_with("0:00 to 0:10. ")

  tab.finger_down(chart, across * 29.5, 40.0)
  tab.finger_up()
  tab.click("Play")
  wait(12s)
  expect chosen_text(tab).starts_with("0:10 to 0:20. ")
}

test "while a color is pressed, the chart's past is that color's alone" {
  tab = open_page()
  tab.click("Pause")
  tab.press_in(css(".chart svg"), "home")
  var counts = List<Int>()
  for color in ["Coral", "Gold", "Aqua", "Violet", "Violet"] {
    for button in ["Ledger", color, "Chart"] { tab.click(button) }
    counts.push(number(tab.texts(css(".step .counts"))[0].cut(' ').0))
  }

  expect counts[..3].all(count => count > 30) and counts[3] == 0 and counts[..4].sum() == counts[4]
}

test "choosing a web begins a new history, and Undo brings the old one back" {
  set_time_limit(120s)

  tab = open_page()
  tab.click("Meadow")
  wait(60250ms)
  tab.click("Pause")
  drag(tab, [vec2(-25, 45), vec2(-25, 20)])
  tab.press_in(css(".chart svg"), "end")
  (figures, last_step) = (last_minute(tab), chosen_text(tab))
  expect figures[..3] == ["1,084", "401", "0"] and last_step.contains("Cut ")

  tab.click("Ring")
  expect last_minute(tab) == ["0", "0", "0", "–", "–"] and tab.count(css(".column")) == 0
  tab.click("Undo")
  tab.press_in(css(".chart svg"), "end")
  expect last_minute(tab) == figures and chosen_text(tab) == last_step
  expect tab.count(css(".column")) == 7
}

test "a pour that's held is all told" {
  set_time_limit(120s)

  tab = open_page()
  tab.click("Pause")
  tab.click("Pour")
  point_at(tab, vec2(0, 0))
  tab.pointer_down()
  wait(3s)
  tab.pointer_up()
  tab.press_in(css(".chart svg"), "end")
  expect tab.texts(css(".step .changed")) == ["Poured 55 violet"]
}
