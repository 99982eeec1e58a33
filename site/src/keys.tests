import test_tabs { css, role, wait }
import ./reading { figures, open_plain }

with test_tabs

test "keys pick up tools, pause, follow a parcel and start again" {
  tab = open_plain()
  tab.press("2")
  expect tab.texts(css(".tools [aria-pressed=true]")) == ["Draw"]

  tab.press("p")
  tab.press("r")
  tab.press("f")
  wait(2s)
  expect figures(tab, :coral).made == 0
  expect tab.is_visible("Waiting for a source to make one…")
}

test "the explanation opens and closes" {
  tab = open_plain()
  tab.click("How it works")
  expect tab.has_text(role(:dialog), "If nothing differs, it rests.")
  tab.click("Close")
  expect tab.count(role(:dialog)) == 0
}
