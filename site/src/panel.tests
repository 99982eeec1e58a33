import shading { vec2 }
import test_tabs { BoundingBox, BrowserTab, becomes_true, css, wait }
import ./colors { Color }
import ./helpers/reading { Figures, figures, last_minute, verdict }
import ./helpers/using { choose_paused, drag, open_page }
import ./scenes { Scene }

with test_tabs

test "the ledger balances for every color, and violet has no source" {
  tab = open_page(showing: "Ledger")
  wait(20s)
  for color in [Color.coral, :gold, :aqua] {
    seen = figures(tab, color)
    expect seen.made == seen.delivered + seen.out and seen.out > seen.delivered > 0
  }

  expect figures(tab, :violet) == Figures { made: 0, delivered: 0, out: 0 }
}

test "the hint's slider cuts the wandering" {
  set_time_limit(120s)

  tab = open_page()
  expect tab.texts(css("#hint-value")) == ["none"]
  wait(25s)
  blind = links_a_trip(tab)

  tab.type("Hint of distance", "15")
  expect tab.texts(css("#hint-value")) == ["1.5 a link"]

  // The parcels that had been wandering have to arrive, and then drop out of the last minute.
  wait(3m)
  expect 6.0 <= links_a_trip(tab) <= 12.0 and blind > 20.0
}

fn links_a_trip(tab: BrowserTab) -> F64 {
  last_minute(tab)[4].to_float() else panic("not a number")
}

test "sources make what their slider says, at each speed" {
  set_time_limit(120s)

  // Sources work by chance, so each run has to make enough for luck to even out.
  (speed, time, each_makes) = each(("Slow", 100s, 100), ("Normal", 20s, 100), ("Fast", 20s, 500))
  tab = open_page(showing: "Ledger")
  tab.type("Each source makes", "300")
  expect tab.texts(css("#supply-value")) == ["5.0 a second"]
  tab.click("Start again")
  tab.click(speed)
  wait(time)
  made = Color.all.sum(color => figures(tab, color).made)
  expect each_makes * 24 < made * 10 < each_makes * 36
}

test "pausing stops the count, and starting again clears it" {
  tab = open_page(showing: "Ledger")
  wait(5s)
  tab.click("Pause")
  paused = figures(tab, :gold)
  wait(5s)
  expect figures(tab, :gold) == paused and paused.made > 0

  tab.click("Start again")
  expect figures(tab, :gold) == Figures { made: 0, delivered: 0, out: 0 }
  expect last_minute(tab) == ["0", "0", "0", "–", "–"] and verdict(tab) == "Nothing to carry"
  tab.click("Play")
  wait(5s)
  expect figures(tab, :gold).made > 0
}

test "a parcel that's followed takes the short road when the hint is strong" {
  tab = open_page()
  tab.click("Two roads")
  tab.type("Hint of distance", "20")
  tab.click("Pause")
  tab.click("Follow a parcel")
  expect tab.texts(css(".follower p")) == ["Waiting for a source to make one…"]

  tab.click("Play")
  wait(6s)
  expect tab.texts(css(".follower p"))
    == ["Delivered after crossing 5 links in 2.0 seconds. When it set out, the shortest way was 5."]
  tab.click("Stop following")
  expect tab.texts(css(".follower p")) == ["See how far one wanders on its way."]
}

test "the follower says which color it's waiting for, even once all the colors show again" {
  tab = open_page(showing: "Ledger")
  for button in ["Violet", "Follow a parcel", "Violet"] { tab.click(button) }
  wait(5s)
  expect tab.texts(css(".follower p")) == ["Waiting for a source of violet to make one…"]
}

test "the side view has a hill for each color that has a sink, standing on the hint" {
  tab = open_page(showing: "Ledger")
  tab.click("Hills")
  expect tab.count(css(".side-view g")) == 3
  for button in ["Ledger", "Gold", "Hills"] { tab.click(button) }
  expect tab.count(css(".side-view g")) == 1 and tab.count(css(".side-view .ink-gold")) == 1

  // The farthest stop is 11 links from the sink, where a hint of 1 is 11 parcels out of 15.
  tab.click("Two roads")
  tab.click("Pause")
  tab.type("Hint of distance", "10")
  wait(1s)
  expect tab.texts(css(".axis span")) == ["11 links away", "dashed: the hint", "sink"]
  expect tab.texts(css(".side-view text")) == ["15 parcels high"]
  ground = (tab.attribute(css(".side-view .ground"), "points") else "").words().list()
  expect ground.first() == "296.0,104.0" and ground.last() == "0.0,27.7"

  tab.click("Blank")
  expect tab.is_visible("Link a sink to some stops, and its slope will show here.")
}

fn is_in_view(tab: BrowserTab, selector: Str, width: F64, height: F64) -> Bool {
  box = tab.bounding_box(css(selector))
  0.0 <= box.x < box.x + box.width <= width and 0.0 <= box.y < box.y + box.height <= height
}

const take_back = ".toolbox .row > button"

test "at 1100 by 700, a delivered parcel's report is in view with the sliders and the figures" {
  set_time_limit(240s)

  tab = open_page(size: (1100, 700))
  tab.click("Maze")
  tab.type("Hint of distance", "20")
  tab.click("Follow a parcel")
  wait(10s)
  expect tab.texts(css(".follower p")) == [
    "Delivered after crossing 16 links in 6.4 seconds. When it set out, the shortest way was 16.",
  ]
  for part in [".chart svg", take_back] { expect is_in_view(tab, part, 1100.0, 700.0) }
  for detail in ["Ledger", "Hills", "Chart"] {
    tab.click(detail)
    for part in ["h1", "#hint", "#supply", ".verdict", ".figures", ".details", ".follower p"] {
      expect is_in_view(tab, part, 1100.0, 700.0)
    }
  }
}

test "the shortest way is from when the parcel set out, even if a nearer sink is placed" {
  set_time_limit(240s)

  tab = open_page(size: (1100, 700), has_touch: each(false, true))
  choose_paused(tab, :maze)
  tab.type("Hint of distance", "10")
  for button in ["Follow a parcel", "Slow"] { tab.click(button) }
  expect becomes_true(30s, () => tab.has_text(css(".follower p"), "has crossed 0 links"))
  tab.click("Pause")

  is_edited = each(false, true)
  if is_edited {
    for button in ["Add aqua", "Sink"] { tab.click(button) }
    drag(tab, [Scene.maze.build(false).stops[3].at])
  }

  tab.click("Normal")
  wait(10s)
  trip = if is_edited { "3 links in 1.2" } else { "16 links in 6.4" }
  expect tab.texts(css(".follower p"))
    == ["Delivered after crossing {trip} seconds. When it set out, the shortest way was 16."]
  for part in ["#hint", "#supply", ".chart svg", ".follower p"] {
    expect is_in_view(tab, part, 1100.0, 700.0)
  }
}

test "at 1100 by 700, a step with every kind of change leaves room for a long report" {
  set_time_limit(240s)

  tab = open_page(size: (1100, 700))
  tab.click("Blank")
  drag(tab, [vec2(0, 0), vec2(44, 0)])
  for (tool, x) in [("Cut", 7), ("Cut", 15), ("Sink", 44), ("Sink", 44), ("Source", 0)] {
    tab.click(tool)
    drag(tab, [vec2(F32(x), 0)])
  }

  drag(tab, [vec2(0, 40)])
  tab.click("Take back")
  tab.click("Pour")
  for color in Color.all {
    tab.click("Add {color.name}")
    drag(tab, [vec2(30, 0)])
  }

  tab.type("Hint of distance", "15")
  tab.type("Each source makes", "600")
  tab.click("Follow a parcel")
  wait(3s)
  tab.press_in(css(".chart svg"), "home")
  expect tab.texts(css(".step .changed")) == [
    "Added 5 stops · Removed 1 stop · Drew 3 links · Cut 1 link · Placed 2 sources · Placed 1 sink · Made 1 stop plain · Took back 1 change · Poured 1 coral, 1 gold, 1 aqua, 1 violet · Hint 1.5 · Sources 10.0 a second",
  ]
  expect tab.has_text(css(".follower p"), "It set out with no way to a sink.")
  for part in ["h1", ".step .changed", ".follower p"] {
    expect is_in_view(tab, part, 1100.0, 700.0)
  }
}

test "at 390 by 800, the verdict and the hint's slider are in view with the whole map" {
  set_time_limit(240s)

  tab = open_page(size: (390, 800))
  for (scene, tool) in [("Two roads", "Look"), ("Maze", "Cut"), ("Bridges", "Pour")] {
    tab.click(scene)
    tab.click(tool)
    for part in ["canvas", take_back, ".verdict", "#hint", "#hint-value"] {
      expect is_in_view(tab, part, 390.0, 800.0)
    }
  }
}

// ## Beside the panel

fn expect_clear_of_panel(tab: BrowserTab) {
  panel = tab.bounding_box(css("aside"))
  for box in tab.bounding_boxes(css(".toolbox button, .advice")) { expect not box.overlaps(panel) }
  expect not tab.overflows_horizontally(css("html"))

  // The row of webs would scroll, and hide some of them.
  expect tab.count(css(".scenes button")) == 6 and not tab.overflows_horizontally(css(".scenes"))
}

test "on a tablet, the tools stay clear of the panel, and every web's button shows" {
  set_time_limit(240s)

  tab = open_page(size: (768, 760), has_touch: each(true, false))
  for (width, height) in [(768, 760), (761, 760), (800, 600), (834, 1112), (860, 700)] {
    tab.resize(width, height)
    expect_clear_of_panel(tab)

    // Going to the button by the keyboard scrolls the panel to it, if the window is short.
    tab.focus("Follow a parcel")
    tab.point_at("Follow a parcel", 3.0, 16.0)
    tab.pointer_down()
    tab.pointer_up()
    tab.click("Stop following")
  }
}

fn is_inside(inner: BoundingBox, outer: BoundingBox) -> Bool {
  outer.x <= inner.x
    and inner.x + inner.width <= outer.x + outer.width
    and outer.y <= inner.y
    and inner.y + inner.height <= outer.y + outer.height
}

// It names no control, so it covers one that's added later.
test "at any width from 390, all that's around the picture has a place of its own" {
  set_time_limit(480s)

  tab = open_page(size: (390, 800), has_touch: each(true, false))
  tab.click("Pause")

  // The layout changes after 760 and after 880.
  var widths: List<Int> = [760, 761, 880, 881, 1400, 2560]
  for width in 390..1200 by 30 { widths.push(width) }
  for k, width in widths {
    tab.press("{k % 6 + 1}")
    for height in [520, 521, 1000] {
      tab.resize(width, height)
      expect_clear_of_panel(tab)
      stage = tab.bounding_box(css(".stage"))
      boxes = tab.bounding_boxes(css(".bar :is(button, p), canvas"))
      for at, box in boxes {
        expect is_inside(box, stage) and not boxes[..at].any(other => other.overlaps(box))
      }
    }
  }
}
