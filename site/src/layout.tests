// What fits in the window, and what stays clear of what.
import shading { vec2 }
import test_tabs { BoundingBox, BrowserTab, css, wait }
import ./colors { Color }
import ./helpers/reading { is_in_view }
import ./helpers/using { drag, open_page }

with test_tabs

const take_back = ".toolbox .row > button"

test "at 1100 by 700, a delivered parcel's report is in view with the sliders and the figures" {
  set_time_limit(240s)

  tab = open_page(size: (1100, 700))
  tab.click("Maze")
  tab.type("Hint of distance", "20")
  tab.click("Follow a parcel")
  wait(10s)
  expect tab.texts(css(".follower p")) == [
    "Delivered after crossing 16 links in 6.4 seconds. When it set out, the shortest way was 16.",
  ]
  for part in [".chart svg", take_back] { expect is_in_view(tab, part, 1100.0, 700.0) }
  for detail in ["Ledger", "Hills", "Chart"] {
    tab.click(detail)
    for part in ["h1", "#hint", "#supply", ".verdict", ".figures", ".details", ".follower p"] {
      expect is_in_view(tab, part, 1100.0, 700.0)
    }
  }
}

test "at 1100 by 700, a step with every kind of change leaves room for a long report" {
  set_time_limit(240s)

  tab = open_page(size: (1100, 700))
  tab.click("Blank")
  drag(tab, [vec2(0, 0), vec2(44, 0)])
  for (tool, x) in [("Cut", 7), ("Cut", 15), ("Sink", 44), ("Sink", 44), ("Source", 0)] {
    tab.click(tool)
    drag(tab, [vec2(F32(x), 0)])
  }

  drag(tab, [vec2(0, 40)])
  tab.click("Take back")
  tab.click("Pour")
  for color in Color.all {
    tab.click("Add {color.name}")
    drag(tab, [vec2(30, 0)])
  }

  tab.type("Hint of distance", "15")
  tab.type("Each source makes", "600")
  tab.click("Follow a parcel")
  wait(3s)
  tab.press_in(css(".chart svg"), "home")
  expect tab.texts(css(".step .changed")) == [
    "Added 5 stops · Removed 1 stop · Drew 3 links · Cut 1 link · Placed 2 sources · Placed 1 sink · Made 1 stop plain · Took back 1 change · Poured 1 coral, 1 gold, 1 aqua, 1 violet · Hint 1.5 · Sources 10.0 a second",
  ]
  expect tab.has_text(css(".follower p"), "It set out with no way to a sink.")
  for part in ["h1", ".step .changed", ".follower p"] {
    expect is_in_view(tab, part, 1100.0, 700.0)
  }
}

test "at 390 by 800, the verdict and the hint's slider are in view with the whole map" {
  set_time_limit(240s)

  tab = open_page(size: (390, 800))
  for (scene, tool) in [("Two roads", "Look"), ("Maze", "Cut"), ("Bridges", "Pour")] {
    tab.click(scene)
    tab.click(tool)
    for part in ["canvas", take_back, ".verdict", "#hint", "#hint-value"] {
      expect is_in_view(tab, part, 390.0, 800.0)
    }
  }
}

test "the page fits a phone" {
  set_time_limit(120s)

  tab = open_page(size: (360, 740))
  expect not tab.overflows_horizontally(css("html"))
  expect tab.bounding_box(css("canvas")).height > 400.0
}

test "a phone on its side has room for the picture" {
  set_time_limit(120s)

  tab = open_page(showing: "Ledger")
  tab.resize(844, 390)
  expect tab.bounding_box(css("canvas")).height > 220.0
}

test "in a window of any shape, the picture has room and the page fits across" {
  set_time_limit(240s)

  tab = open_page(showing: "Ledger")
  tab.click("Pause")
  for width in [320, 568, 760, 761, 932, 1400] {
    for height in [220, 320, 430, 520, 521, 900] {
      tab.resize(width, height)
      box = tab.bounding_box(css("canvas"))
      expect min(box.width, box.height) > 200.0 and not tab.overflows_horizontally(css("html"))
    }
  }
}

// ## Beside the panel

fn expect_clear_of_panel(tab: BrowserTab) {
  panel = tab.bounding_box(css("aside"))
  for box in tab.bounding_boxes(css(".toolbox button, .advice")) { expect not box.overlaps(panel) }
  expect not tab.overflows_horizontally(css("html"))

  // The row of webs would scroll, and hide some of them.
  expect tab.count(css(".scenes button")) == 6 and not tab.overflows_horizontally(css(".scenes"))
}

test "on a tablet, the tools stay clear of the panel, and every web's button shows" {
  set_time_limit(240s)

  tab = open_page(size: (768, 760), has_touch: each(true, false))
  for (width, height) in [(768, 760), (761, 760), (800, 600), (834, 1112), (860, 700)] {
    tab.resize(width, height)
    expect_clear_of_panel(tab)

    // Going to the button by the keyboard scrolls the panel to it, if the window is short.
    tab.focus("Follow a parcel")
    tab.point_at("Follow a parcel", 3.0, 16.0)
    tab.pointer_down()
    tab.pointer_up()
    tab.click("Stop following")
  }
}

fn is_inside(inner: BoundingBox, outer: BoundingBox) -> Bool {
  outer.x <= inner.x
    and inner.x + inner.width <= outer.x + outer.width
    and outer.y <= inner.y
    and inner.y + inner.height <= outer.y + outer.height
}

// It names no control, so it covers one that's added later.
test "at any width from 390, all that's around the picture has a place of its own" {
  set_time_limit(480s)

  tab = open_page(size: (390, 800), has_touch: each(true, false))
  tab.click("Pause")

  // The layout changes after 760 and after 880.
  var widths: List<Int> = [760, 761, 880, 881, 1400, 2560]
  for width in 390..1200 by 30 { widths.push(width) }
  for k, width in widths {
    tab.press("{k % 6 + 1}")
    for height in [520, 521, 1000] {
      tab.resize(width, height)
      expect_clear_of_panel(tab)
      stage = tab.bounding_box(css(".stage"))
      boxes = tab.bounding_boxes(css(".bar :is(button, p), canvas"))
      for at, box in boxes {
        expect is_inside(box, stage) and not boxes[..at].any(other => other.overlaps(box))
      }
    }
  }
}
