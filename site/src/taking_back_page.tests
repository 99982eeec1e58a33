// Taking back, as a person does it on the page.
import shading { vec2 }
import test_tabs { BrowserTab, css, wait }
import ./hand { Tool }
import ./helpers/reading { Figures, changed, figures, last_minute, number, verdict }
import ./helpers/using { choose_paused, drag, open_page, point_at }
import ./helpers/webs { middle_of_link, place_of }

with test_tabs

// The page only offers Undo for a web that isn't as it was built, so this ends a test that expects
// one that is. Any earlier offer is left to run out first.
fn replace_web_expecting_no_undo(tab: BrowserTab) {
  wait(31s)
  tab.click("Blank")
  expect not tab.is_visible("Undo")
}

test "a cut bridge comes back, the last minute stays as it was, and the web recovers" {
  set_time_limit(240s)

  tab = open_page()
  tab.click("Bridges")
  tab.click("Fast")
  wait(48s)
  drag(tab, [vec2(4, -60), vec2(4, -25)])
  wait(24s)
  tab.click("Pause")
  before = last_minute(tab)
  expect number(before[1]) < 320

  tab.click("Take back")
  wait(1s)
  expect last_minute(tab) == before and changed(tab) == "Took back 1 change"
  tab.click("Play")
  wait(24s)
  expect number(last_minute(tab)[1]) > 350 and verdict(tab) == "Keeping up"
  expect tab.count(css(".column .mark")) == 2
}

test "a tap and a whole drag are one change each, for the button and for the keys" {
  set_time_limit(120s)

  tab = open_page()
  choose_paused(tab, :meadow)
  expect tab.is_disabled("Take back")
  drag(tab, [vec2(-25, 45), vec2(-25, 30), vec2(-25, 15)])
  expect changed(tab) == "Cut 3 links"
  tapped = middle_of_link(:meadow, 0)
  drag(tab, [tapped])
  expect changed(tab) == "Cut 4 links"

  tab.click("Take back")
  expect not tab.is_disabled("Take back")

  // The second press has nothing to take back.
  shortcut = each("ctrl+z", "meta+z")
  for _ in 0..2 { tab.press(shortcut) }
  expect tab.is_disabled("Take back") and changed(tab) == "Cut 4 links · Took back 2 changes"
  replace_web_expecting_no_undo(tab)
}

test "a removed sink comes back with its links, and parcels find the shortest way to it" {
  set_time_limit(120s)

  tab = open_page()
  choose_paused(tab, :roads)
  tab.type("Hint of distance", "10")
  drag(tab, [place_of(:roads, :sink(:violet))])
  expect changed(tab) == "Removed 1 stop · Hint 1.0"
  for button in ["Take back", "Play", "Follow a parcel"] { tab.click(button) }
  wait(10s)
  report = tab.texts(css(".follower p"))[0]
  expect report.starts_with("Delivered after")
    and report.ends_with("When it set out, the shortest way was 5.")
  replace_web_expecting_no_undo(tab)
}

test "a long line is taken back whole, and the blank page can be drawn on again" {
  set_time_limit(120s)

  tab = open_page()
  choose_paused(tab, :blank)
  line = [vec2(-60, 0), vec2(-20, 0), vec2(20, 0), vec2(59, 0)]
  drag(tab, line)
  for (tool, at) in [("Source", line[0]), ("Sink", line[3])] {
    tab.click(tool)
    drag(tab, [at])
  }

  for _ in 0..3 { tab.click("Take back") }
  expect tab.is_disabled("Take back")

  // The keys still work, though the button that had the focus is disabled.
  for key in ["r", "2"] { tab.press(key) }
  drag(tab, line)
  expect changed(tab) == "Added 9 stops · Drew 8 links"
}

test "a miss, a pour, a slider and starting again aren't changes, and aren't wound back" {
  set_time_limit(120s)

  tab = open_page()
  choose_paused(tab, :maze)
  drag(tab, [middle_of_link(:maze, 0)])
  drag(tab, [vec2(0, 60)])
  tab.click("Pour")
  drag(tab, [place_of(:maze, :source(:aqua))])
  tab.type("Hint of distance", "5")
  expect changed(tab) == "Cut 1 link · Poured 1 violet · Hint 0.5"
  tab.click("Start again")

  if each(true, false) {
    tab.click("Take back")
  } else {
    tab.press_in("Hint of distance", "ctrl+z")
  }

  expect tab.is_disabled("Take back") and tab.texts(css("#hint-value")) == ["0.5 a link"]
  replace_web_expecting_no_undo(tab)
}

test "a web that's chosen has nothing to take back, and Undo brings back the old one's changes" {
  set_time_limit(120s)

  tab = open_page()
  choose_paused(tab, :ring)
  drag(tab, [middle_of_link(:ring, 0)])
  tab.click("Maze")
  expect tab.is_disabled("Take back")
  for button in ["Undo", "Take back"] { tab.click(button) }
  expect tab.texts(css(".scenes [aria-pressed=true]")) == ["Ring"]
  replace_web_expecting_no_undo(tab)
}

test "nothing is taken back during a drag, with any tool" {
  set_time_limit(240s)

  tab = open_page()
  choose_paused(tab, :roads)
  drag(tab, [middle_of_link(:roads, 0)])
  tab.click(each(Tool.all).label)
  point_at(tab, vec2(0, 0))
  tab.pointer_down()
  point_at(tab, vec2(0, 20))
  tab.press("ctrl+z")
  expect tab.is_disabled("Take back")
  tab.pointer_up()
  expect not tab.is_disabled("Take back") and not changed(tab).contains("Took back")
}

test "a drag that's broken off by another tool is one change" {
  set_time_limit(120s)

  tab = open_page()
  choose_paused(tab, :blank)
  point_at(tab, vec2(0, 0))
  tab.pointer_down()
  for x in [20, 40] { point_at(tab, vec2(F32(x), 0)) }
  tab.press("1")
  tab.pointer_up()
  tab.click("Take back")
  expect tab.is_disabled("Take back")
  replace_web_expecting_no_undo(tab)
}

test "the person is told when parcels have to jump, and when they'd have nowhere to go" {
  set_time_limit(120s)

  tab = open_page()
  choose_paused(tab, :blank)
  for y in [0, 40] { drag(tab, [vec2(0, F32(y)), vec2(29, F32(y))]) }
  tab.click("Pour")
  for x in [0, 29] { drag(tab, [vec2(F32(x), 40)]) }
  tab.click("Take back")
  expect tab.is_visible(
    "It had no links to the rest, so its 2 parcels were moved to the nearest stop."
  )

  tab.click("Take back")
  expect tab.is_visible(
    "That would leave no stop for the parcels. Pause and start again, then take it back."
  )
  expect changed(tab).contains("Took back 1 change")
  tab.click("Ledger")
  expect figures(tab, :violet) == Figures { made: 2, delivered: 0, out: 2 }

  for button in ["Start again", "Take back"] { tab.click(button) }
  expect tab.is_disabled("Take back")
  replace_web_expecting_no_undo(tab)
}
