import shading { vec2 }
import test_tabs { BrowserTab, css, wait }
import ./colors { Color }
import ./helpers/reading { Figures, changed, figures }
import ./helpers/using { choose_paused, drag, on_canvas, open_page, point_at }
import ./helpers/webs { place_of }
import ./scenes { Scene }

with test_tabs

test "cutting all round a sink stops its deliveries, and drawing a link to it starts them again" {
  set_time_limit(120s)

  tab = open_page(showing: "Ledger")
  sink = place_of(:meadow, :sink(:gold))
  drag(tab, [vec2(-5, -5), vec2(5, -5), vec2(5, 5), vec2(-5, 5), vec2(-5, -5)].map(to => sink + to))
  wait(1s)
  before = figures(tab, :gold).delivered
  wait(30s)
  expect figures(tab, :gold).delivered == before

  tab.click("Draw")
  drag(tab, [sink, sink + vec2(15, 0)])
  wait(10s)
  expect figures(tab, :gold).delivered > before + 5
}

test "a link that's drawn along the edge of the picture can be cut by a drag" {
  set_time_limit(120s)

  tab = open_page()
  tab.click("Blank")
  way: F32 = each(1, -1)
  drag(tab, [vec2(0, -40), vec2(0, -80), vec2(60 * way, -80)])
  tab.click("Look")
  point_at(tab, vec2(37 * way, -63))
  expect tab.count(css(".link-card")) == 1

  tab.click("Cut")
  for x in 20..=60 by 5 {
    drag(tab, [vec2(F32(x) * way, -40), vec2(F32(x) * way, -80)])
  }

  tab.click("Look")
  point_at(tab, vec2(37 * way, -63))
  expect tab.count(css(".link-card")) == 0
}

test "poured parcels stay out until there's a sink of their color" {
  set_time_limit(120s)

  tab = open_page(showing: "Ledger")
  tab.click("Pause")
  tab.click("Pour")
  point_at(tab, vec2(0, 0))
  tab.pointer_down()
  wait(3s)
  tab.pointer_up()
  expect figures(tab, :violet) == Figures { made: 55, delivered: 0, out: 55 }

  tab.click("Sink")
  drag(tab, [vec2(0, 0)])
  tab.click("Play")
  wait(1s)
  expect figures(tab, :violet) == Figures { made: 55, delivered: 55, out: 0 }
}

test "choosing a color picks up the source tool, which places a source of it" {
  set_time_limit(120s)

  tab = open_page(showing: "Ledger")
  tab.click("Add violet")
  expect tab.texts(css(".advice"))
    == ["Tap a stop to make it a source. Tap it again to make it plain."]
  drag(tab, [vec2(0, 0)])
  wait(5s)
  expect figures(tab, :violet).made > 10
}

test "a second finger doesn't disturb the first" {
  set_time_limit(120s)

  tab = open_page(showing: "Ledger")
  tab.click("Pause")
  tab.click("Pour")
  (first, second) = (on_canvas(tab, vec2(0, 0)), on_canvas(tab, vec2(30, 20)))
  tab.finger_down(css("canvas"), first.0, first.1, finger: 1)
  tab.finger_down(css("canvas"), second.0, second.1, finger: 2)
  tab.finger_move(css("canvas"), second.0 + 20.0, second.1, finger: 2)
  tab.finger_up(finger: 2)
  wait(3s)
  expect figures(tab, :violet).made == 55
}

test "looking at a link shows its piles and its choice, and follows the hint" {
  set_time_limit(120s)

  tab = open_page()
  tab.click("Blank")
  tab.click("Pause")
  drag(tab, [vec2(0, 0), vec2(14, 0)])
  tab.click("Sink")
  drag(tab, [vec2(0, 0)])
  tab.click("Pour")
  drag(tab, [vec2(14, 0)])
  tab.click("Add gold")
  for _ in 0..2 { drag(tab, [vec2(0, 0)]) }

  tab.click("Look")
  point_at(tab, vec2(7, 2))
  expect tab.texts(css(".link-card li")) == ["Gold 2 → 0 2", "Violet 0 ← 1 1"]
  expect tab.texts(css(".link-card p")) == ["As things stand, it would carry gold."]

  tab.type("Hint of distance", "15")
  expect tab.texts(css(".link-card li")) == ["Gold 2 → 0 2", "Violet 0 ← 2.5 2.5"]
  expect tab.texts(css(".link-card p")) == ["As things stand, it would carry violet."]

  tab.click("Cut")
  expect tab.count(css(".link-card")) == 0
}

test "the page fits a phone" {
  set_time_limit(120s)

  tab = open_page(size: (360, 740))
  expect not tab.overflows_horizontally(css("html"))
  expect tab.bounding_box(css("canvas")).height > 400.0
}

test "a phone on its side has room for the picture" {
  set_time_limit(120s)

  tab = open_page(showing: "Ledger")
  tab.resize(844, 390)
  expect tab.bounding_box(css("canvas")).height > 220.0
}

test "in a window of any shape, the picture has room and the page fits across" {
  set_time_limit(240s)

  tab = open_page(showing: "Ledger")
  tab.click("Pause")
  for width in [320, 568, 760, 761, 932, 1400] {
    for height in [220, 320, 430, 520, 521, 900] {
      tab.resize(width, height)
      box = tab.bounding_box(css("canvas"))
      expect min(box.width, box.height) > 200.0 and not tab.overflows_horizontally(css("html"))
    }
  }
}

test "a removed stop's parcels don't jump a cut into a sink" {
  set_time_limit(120s)

  tab = open_page(showing: "Ledger")
  tab.click("Two roads")
  tab.click("Pause")
  tab.type("Each source makes", "0")
  tab.click("Start again")

  // The short road is built last, from left to right.
  places = Scene.roads.build(false).stops.values().map(stop => stop.at).reversed()
  (sink, beside, next) = (places[0], places[1], places[2])
  drag(tab, [vec2(-5, 5), vec2(-5, -5), vec2(9, -5)].map(to => sink + to))
  tab.click("Pour")
  for _ in 0..20 { drag(tab, [beside]) }
  tab.click("Cut")
  drag(tab, [beside])

  tab.click("Look")
  point_at(tab, next.mix(places[3], 0.5))
  expect tab.texts(css(".link-card li")) == ["Violet 0 ← 20 20"]

  tab.click("Play")
  wait(1m)
  expect figures(tab, :violet) == Figures { made: 20, delivered: 0, out: 20 }
}

// Draws two linked stops on a blank web, pours these parcels on one, and removes it.
fn remove_stop_holding(parcels: [Color], is_cut_off: Bool) -> BrowserTab {
  tab = open_page(showing: "Ledger")
  tab.click("Blank")
  tab.click("Pause")
  drag(tab, [vec2(0, 0), vec2(12, 0)])
  tab.click("Pour")
  for color in parcels {
    tab.click("Add {color.name}")
    drag(tab, [vec2(0, 0)])
  }

  tab.click("Cut")
  if is_cut_off { drag(tab, [vec2(6, 0)]) }
  drag(tab, [vec2(0, 0)])
  tab
}

test "when a stop with no links is removed, the page says how many parcels were moved" {
  set_time_limit(240s)

  several =
    remove_stop_holding([:coral, :coral, :coral, :coral, :gold, :gold, :gold], is_cut_off: true)
  expect several.is_visible("It had no links, so its 7 parcels were moved to the nearest stop.")
  expect figures(several, :coral) == Figures { made: 4, delivered: 0, out: 4 }

  one = remove_stop_holding([:aqua], is_cut_off: true)
  expect one.is_visible("It had no links, so its 1 parcel was moved to the nearest stop.")
}

test "a stop that's empty, or that has a link, is removed with no message" {
  set_time_limit(240s)

  expect not remove_stop_holding([], is_cut_off: true).screen().contains("It had no links")
  expect not remove_stop_holding([:gold], is_cut_off: false).screen().contains("It had no links")
}

test "removing the last stop is refused, and the person is told why" {
  set_time_limit(120s)

  tab = open_page()
  tab.click("Blank")
  drag(tab, [vec2(0, 0)])
  tab.click("Cut")
  drag(tab, [vec2(0, 0)])
  expect tab.is_visible("The last stop has to stay, so that no parcel is lost.")
}

// A blank web, on which three links have been drawn to a sink.
fn open_own_web() -> BrowserTab {
  tab = open_page()
  tab.click("Blank")
  drag(tab, [vec2(0, 0), vec2(44, 0)])
  tab.click("Sink")
  drag(tab, [vec2(0, 0)])
  tab.click("Hills")
  tab
}

fn shows_own_web(tab: BrowserTab) -> Bool {
  wait(250ms)
  tab.texts(css(".axis span")) == ["3 links away", "sink"]
}

test "a web that was drawn can be brought back after another is chosen" {
  set_time_limit(120s)

  tab = open_own_web()
  tab.click("Blank")
  tab.click("Maze")
  expect not shows_own_web(tab)
  tab.click("Undo")
  expect shows_own_web(tab) and tab.texts(css(".scenes [aria-pressed=true]")) == ["Blank"]
}

test "the browser asks before a reload loses a web that was drawn" {
  set_time_limit(120s)

  tab = open_own_web()
  tab.reload()
  expect tab.browser_messages() == ["Leave site?"]
}

// Going by Tab finds a control that's added later too.
test "whatever control is pressed, a web that was drawn stays, or Undo brings it back" {
  set_time_limit(240s)

  tab = open_own_web()
  tab.focus("Meadow")
  var replaced = 0
  for _ in 0..40 {
    // The second press turns a switch back, and Escape closes a dialog. The picture and Take back
    // are there to change the web.
    if not tab.is_focused(css("canvas")) and not tab.is_focused("Take back") {
      for key in ["enter", "enter", "escape"] { tab.press(key) }
    }

    if not shows_own_web(tab) {
      replaced += 1
      for key in ["f8", "enter"] { tab.press(key) }
      expect shows_own_web(tab)
    }

    if tab.is_focused("Follow a parcel") { break }
    tab.press("tab")
  }

  expect replaced == 6 and tab.is_focused("Follow a parcel")

  // That left out the controls that the hills were hiding.
  for detail in ["Chart", "Ledger"] {
    tab.click(detail)
    for _ in 0..10 {
      if tab.is_focused("Follow a parcel") { break }
      for key in ["enter", "enter", "escape", "tab"] { tab.press(key) }
    }

    expect tab.is_focused("Follow a parcel")
    tab.click("Hills")
    expect shows_own_web(tab)
  }
}

test "Undo offers back the web that it replaces, and a web that wasn't changed goes quietly" {
  set_time_limit(120s)

  tab = open_own_web()
  tab.click("Blank")
  drag(tab, [vec2(0, 0)])
  tab.click("Undo")
  wait(1s)
  expect shows_own_web(tab)
  tab.click("Undo")
  wait(1s)
  expect not shows_own_web(tab)

  tab.click("Ring")
  wait(1m)
  tab.click("Maze")
  expect not tab.is_visible("Undo")
  tab.reload()
  expect tab.browser_messages().is_empty()
}

test "a tap that would add a 161st stop is refused, and the person is told why" {
  set_time_limit(480s)

  // With no GPU, a notice would lie over some of these places.
  tab = open_page(size: (1100, 700), has_gpu: true)
  choose_paused(tab, :blank)
  for k in 0..=160 {
    drag(tab, [vec2(F32(k % 15 - 7), F32(k / 15 - 5)) * 10.5])
    if k >= 159 {
      expect tab.is_visible("A web can have 160 stops at most.") == (k == 160)
    }
  }

  expect changed(tab).starts_with("Added 160 stops")
}

test "the sliders, the step and the card each write the hint in their own words" {
  set_time_limit(120s)

  tab = open_page(size: (1100, 700))
  for button in ["Blank", "Pause"] { tab.click(button) }
  drag(tab, [vec2(0, 0), vec2(14, 0)])
  tab.click("Sink")
  drag(tab, [vec2(0, 0)])
  tab.click("Start again")
  tab.type("Each source makes", "30")
  tab.click("Look")
  point_at(tab, vec2(7, 2))
  for (hint, slider, step, rows) in [
    ("10", "1.0 a link", "Hint 1.0", "Violet 0 ← 1 1"),
    ("5", "0.5 a link", "Hint 0.5", "Violet 0 ← 0.5 0.5"),
    ("0", "none", "Hint 0.0", ""),
  ] {
    tab.type("Hint of distance", hint)
    expect tab.texts(css(".slider span")) == [slider, "0.5 a second"]
    expect changed(tab) == "{step} · Sources 0.5 a second"
    expect tab.texts(css(".link-card li")).join(", ") == rows
  }

  expect tab.texts(css(".link-card p")) == ["Every color is level, so it rests."]
}
