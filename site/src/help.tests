import test_tabs { css, role }
import ./helpers/using { open_page }

with test_tabs

test "the explanation opens and closes" {
  tab = open_page()
  tab.click("How it works")
  expect tab.has_text(role(:dialog), "If nothing differs, it rests.")
  expect tab.has_text(role(:dialog), "can't tell hills that are still building from an overload")
  tab.click("Keys")
  expect tab.has_text(css(".help dl"), "Take back") and tab.texts(css(".help kbd")).has("Z")
  tab.click("Close")
  expect tab.count(role(:dialog)) == 0
}

test "the explanation says when a strong hint does harm, and all of it can be read on a phone" {
  set_time_limit(120s)

  tab = open_page(size: (390, 800), has_touch: each(true, false))
  tab.click("How it works")
  for words in [
    "where the short way can't carry everything",
    "a strong hint makes piles taller and trips slower",
    "it holds parcels back from the long way",
    "Two roads",
  ] {
    expect tab.has_text(role(:dialog), words)
  }

  expect not tab.overflows_horizontally(role(:dialog))
  expect tab.bounding_box(css(".help h2")).y >= 0.0
  tab.scroll_by(role(:dialog), 0.0, 2000.0)
  close = tab.bounding_box("Close")
  expect close.y + close.height <= 800.0
  tab.click("Close")
  expect tab.count(role(:dialog)) == 0
}
