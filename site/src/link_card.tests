import shading { vec2 }
import test_tabs { css }
import ./helpers/reading { changed }
import ./helpers/using { drag, open_page, point_at }

with test_tabs

test "looking at a link shows its piles and its choice, and follows the hint" {
  set_time_limit(120s)

  tab = open_page()
  tab.click("Blank")
  tab.click("Pause")
  drag(tab, [vec2(0, 0), vec2(14, 0)])
  tab.click("Sink")
  drag(tab, [vec2(0, 0)])
  tab.click("Pour")
  drag(tab, [vec2(14, 0)])
  tab.click("Add gold")
  for _ in 0..2 { drag(tab, [vec2(0, 0)]) }

  tab.click("Look")
  point_at(tab, vec2(7, 2))
  expect tab.texts(css(".link-card li")) == ["Gold 2 → 0 2", "Violet 0 ← 1 1"]
  expect tab.texts(css(".link-card p")) == ["As things stand, it would carry gold."]

  tab.type("Hint of distance", "15")
  expect tab.texts(css(".link-card li")) == ["Gold 2 → 0 2", "Violet 0 ← 2.5 2.5"]
  expect tab.texts(css(".link-card p")) == ["As things stand, it would carry violet."]

  tab.click("Cut")
  expect tab.count(css(".link-card")) == 0
}

test "the sliders, the step and the card each write the hint in their own words" {
  set_time_limit(120s)

  tab = open_page(size: (1100, 700))
  for button in ["Blank", "Pause"] { tab.click(button) }
  drag(tab, [vec2(0, 0), vec2(14, 0)])
  tab.click("Sink")
  drag(tab, [vec2(0, 0)])
  tab.click("Start again")
  tab.type("Each source makes", "30")
  tab.click("Look")
  point_at(tab, vec2(7, 2))
  for (hint, slider, step, rows) in [
    ("10", "1.0 a link", "Hint 1.0", "Violet 0 ← 1 1"),
    ("5", "0.5 a link", "Hint 0.5", "Violet 0 ← 0.5 0.5"),
    ("0", "none", "Hint 0.0", ""),
  ] {
    tab.type("Hint of distance", hint)
    expect tab.texts(css(".slider span")) == [slider, "0.5 a second"]
    expect changed(tab) == "{step} · Sources 0.5 a second"
    expect tab.texts(css(".link-card li")).join(", ") == rows
  }

  expect tab.texts(css(".link-card p")) == ["Every color is level, so it rests."]
}
