// The example in README.md, as a new user would follow it.
import test_tabs { css, wait }
import ./helpers/reading { verdict }
import ./helpers/using { drag, open_page }
import ./helpers/webs { middle_of_link }
import ./scenes { Scene }

with test_tabs

test "the README's example runs as shown, even if its minutes are a little off" {
  set_time_limit(240s)

  minute = each(50s, 60s, 75s)
  tab = open_page(size: (1100, 700))
  for button in ["Two roads", "Fast"] { tab.click(button) }
  wait(minute)
  expect verdict(tab) == "Keeping up"

  // The short road is built last.
  drag(tab, [middle_of_link(:roads, Scene.roads.build(false).links.size - 3)])
  wait(minute)
  expect verdict(tab) == "Turning parcels away"

  tab.click("Take back")
  wait(minute)
  expect verdict(tab) == "Keeping up"

  for button in ["Pause", "Start again"] { tab.click(button) }
  tab.type("Hint of distance", "20")
  for button in ["Follow a parcel", "Play"] { tab.click(button) }
  wait(2s)
  expect tab.texts(css(".follower p"))
    == ["Delivered after crossing 5 links in 2.0 seconds. When it set out, the shortest way was 5."]
}
