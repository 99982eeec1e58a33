import shading { vec2 }
import test_tabs { BrowserTab, css, wait }
import ./helpers/reading { Figures, figures }
import ./helpers/using { drag, open_page }

with test_tabs

test "keys pick up tools, pause, follow a parcel and start again" {
  tab = open_page(showing: "Ledger")
  tab.press("2")
  expect tab.texts(css(".tools [aria-pressed=true]")) == ["Draw"]

  tab.press("p")
  tab.press("r")
  tab.press("f")
  wait(2s)
  expect figures(tab, :coral).made == 0
  expect tab.is_visible("Waiting for a source to make one…")
}

// Tab reaches the picture straight after the last button above it.
fn tab_to_picture(tab: BrowserTab) {
  tab.focus("How it works")
  tab.press("tab")
}

fn press_all(tab: BrowserTab, keys: Str) {
  for key in keys.split(' ') { tab.press(key) }
}

test "with only a keyboard, a person can draw a link, and send parcels over it" {
  set_time_limit(120s)

  tab = open_page(showing: "Ledger")
  tab.press_in("Blank", "enter")
  tab_to_picture(tab)
  tab.key_down("space")
  press_all(tab, "right right right right")
  tab.key_up("space")
  press_all(tab, "4 enter left left left left 5 space space")
  wait(2s)
  expect figures(tab, :violet) == Figures { made: 2, delivered: 2, out: 0 }
}

test "with every tool, the keys do what the pointer does" {
  set_time_limit(240s)

  tool = each(Tool.all)
  [pointed, keyed, left_alone] = [
    open_page(showing: "Ledger"),
    open_page(showing: "Ledger"),
    open_page(showing: "Ledger"),
  ]
  for tab in [pointed, keyed, left_alone] {
    tab.click("Two roads")
    tab.click(tool.label)
  }

  // A tap on the short road, and then a drag over the long one. A step is 3, or 15 with Shift.
  drag(pointed, [vec2(6, 42)])
  drag(pointed, [vec2(6, -33), vec2(6, -48)])
  tab_to_picture(keyed)
  press_all(keyed, "right right shift+down shift+down shift+down up space")
  for _ in 0..5 { keyed.press("shift+up") }
  keyed.key_down("space")
  keyed.press("shift+up")
  keyed.key_up("space")

  // The advice on the keys goes when the focus does.
  keyed.press("tab")
  wait(10s)
  expect keyed.screen() == pointed.screen() and keyed.screen() != left_alone.screen()
}

test "a key that's held down presses once, and pouring ends when the focus leaves" {
  set_time_limit(120s)

  tab = open_page(showing: "Ledger")
  tab_to_picture(tab)
  press_all(tab, "p 3")
  tab.key_down("space")
  tab.key_repeat("space")
  tab.key_up("space")
  tab.press("5")
  tab.key_down("space")
  tab.press("tab")
  wait(2s)
  expect figures(tab, :violet).made == 1

  tab.press("p")
  wait(5s)
  expect figures(tab, :violet).made > 10
}

test "after the pointer has been used, Space shows the cursor before it taps" {
  set_time_limit(120s)

  tab = open_page(showing: "Ledger")
  press_all(tab, "p 5")
  drag(tab, [vec2(30, 0)])
  tab.press("space")
  expect figures(tab, :violet).made == 1
  tab.press("space")
  expect figures(tab, :violet).made == 2
}
