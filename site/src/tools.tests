// What each tool does, as a person uses it on the page.
import shading { vec2 }
import test_tabs { BrowserTab, css, wait }
import ./colors { Color }
import ./helpers/reading { Figures, changed, figures }
import ./helpers/using { choose_paused, drag, open_page, point_at }
import ./helpers/webs { place_of }
import ./scenes { Scene }

with test_tabs

test "cutting all round a sink stops its deliveries, and drawing a link to it starts them again" {
  set_time_limit(120s)

  tab = open_page(showing: "Ledger")
  sink = place_of(:meadow, :sink(:gold))
  drag(tab, [vec2(-5, -5), vec2(5, -5), vec2(5, 5), vec2(-5, 5), vec2(-5, -5)].map(to => sink + to))
  wait(1s)
  before = figures(tab, :gold).delivered
  wait(30s)
  expect figures(tab, :gold).delivered == before

  tab.click("Draw")
  drag(tab, [sink, sink + vec2(15, 0)])
  wait(10s)
  expect figures(tab, :gold).delivered > before + 5
}

test "a link that's drawn along the edge of the picture can be cut by a drag" {
  set_time_limit(120s)

  tab = open_page()
  tab.click("Blank")
  way: F32 = each(1, -1)
  drag(tab, [vec2(0, -40), vec2(0, -80), vec2(60 * way, -80)])
  tab.click("Look")
  point_at(tab, vec2(37 * way, -63))
  expect tab.count(css(".link-card")) == 1

  tab.click("Cut")
  for x in 20..=60 by 5 {
    drag(tab, [vec2(F32(x) * way, -40), vec2(F32(x) * way, -80)])
  }

  tab.click("Look")
  point_at(tab, vec2(37 * way, -63))
  expect tab.count(css(".link-card")) == 0
}

test "poured parcels stay out until there's a sink of their color" {
  set_time_limit(120s)

  tab = open_page(showing: "Ledger")
  tab.click("Pause")
  tab.click("Pour")
  point_at(tab, vec2(0, 0))
  tab.pointer_down()
  wait(3s)
  tab.pointer_up()
  expect figures(tab, :violet) == Figures { made: 55, delivered: 0, out: 55 }

  tab.click("Sink")
  drag(tab, [vec2(0, 0)])
  tab.click("Play")
  wait(1s)
  expect figures(tab, :violet) == Figures { made: 55, delivered: 55, out: 0 }
}

test "a tap that would add a 161st stop is refused, and the person is told why" {
  set_time_limit(480s)

  // With no GPU, a notice would lie over some of these places.
  tab = open_page(size: (1100, 700), has_gpu: true)
  choose_paused(tab, :blank)
  for k in 0..=160 {
    drag(tab, [vec2(F32(k % 15 - 7), F32(k / 15 - 5)) * 10.5])
    if k >= 159 {
      expect tab.is_visible("A web can have 160 stops at most.") == (k == 160)
    }
  }

  expect changed(tab).starts_with("Added 160 stops")
}

// ## Removing a stop

test "a removed stop's parcels don't jump a cut into a sink" {
  set_time_limit(120s)

  tab = open_page(showing: "Ledger")
  tab.click("Two roads")
  tab.click("Pause")
  tab.type("Each source makes", "0")
  tab.click("Start again")

  // The short road is built last, from left to right.
  places = Scene.roads.build(false).stops.values().map(stop => stop.at).reversed()
  (sink, beside, next) = (places[0], places[1], places[2])
  drag(tab, [vec2(-5, 5), vec2(-5, -5), vec2(9, -5)].map(to => sink + to))
  tab.click("Pour")
  for _ in 0..20 { drag(tab, [beside]) }
  tab.click("Cut")
  drag(tab, [beside])

  tab.click("Look")
  point_at(tab, next.mix(places[3], 0.5))
  expect tab.texts(css(".link-card li")) == ["Violet 0 ← 20 20"]

  tab.click("Play")
  wait(1m)
  expect figures(tab, :violet) == Figures { made: 20, delivered: 0, out: 20 }
}

// Draws two linked stops on a blank web, pours these parcels on one, and removes it.
fn remove_stop_holding(parcels: [Color], is_cut_off: Bool) -> BrowserTab {
  tab = open_page(showing: "Ledger")
  tab.click("Blank")
  tab.click("Pause")
  drag(tab, [vec2(0, 0), vec2(12, 0)])
  tab.click("Pour")
  for color in parcels {
    tab.click("Add {color.name}")
    drag(tab, [vec2(0, 0)])
  }

  tab.click("Cut")
  if is_cut_off { drag(tab, [vec2(6, 0)]) }
  drag(tab, [vec2(0, 0)])
  tab
}

test "when a stop with no links is removed, the page says how many parcels were moved" {
  set_time_limit(240s)

  several =
    remove_stop_holding([:coral, :coral, :coral, :coral, :gold, :gold, :gold], is_cut_off: true)
  expect several.is_visible("It had no links, so its 7 parcels were moved to the nearest stop.")
  expect figures(several, :coral) == Figures { made: 4, delivered: 0, out: 4 }

  one = remove_stop_holding([:aqua], is_cut_off: true)
  expect one.is_visible("It had no links, so its 1 parcel was moved to the nearest stop.")
}

test "a stop that's empty, or that has a link, is removed with no message" {
  set_time_limit(240s)

  expect not remove_stop_holding([], is_cut_off: true).screen().contains("It had no links")
  expect not remove_stop_holding([:gold], is_cut_off: false).screen().contains("It had no links")
}

test "removing the last stop is refused, and the person is told why" {
  set_time_limit(120s)

  tab = open_page()
  tab.click("Blank")
  drag(tab, [vec2(0, 0)])
  tab.click("Cut")
  drag(tab, [vec2(0, 0)])
  expect tab.is_visible("The last stop has to stay, so that no parcel is lost.")
}
