// Taps and drags, as a finger makes them on the picture.
import shading { Vec2, vec2 }
import test_tabs { BrowserTab, css, wait }
import ./looking { on_canvas }
import ./reading { changed, open_sized }
import ./scenes { Scene }

with test_tabs

// Two roads, paused and empty. `road` has the pixels of the short road's stops, from the sink on.
data Screen { tab: BrowserTab, road: List<Vec2> }

fn open_roads(width: Int, height: Int) -> Screen {
  tab = open_sized(width, height, has_touch: true)
  for button in ["Two roads", "Pause"] { tab.click(button) }
  is_upright = height > width

  // The short road is built last, from its source to its sink.
  road = Scene.roads.build(is_upright).stops.values().reversed()[..6].map(stop => {
    (x, y) = on_canvas(tab, stop.at, is_upright: is_upright)
    vec2(F32(x), F32(y))
  })

  tab.click("Start again")
  Screen { tab, road }
}

fn Screen.middle_of_road(self) -> Vec2 { @road[2].mix(@road[3], 0.5) }

// Puts a finger down, slides it to each of these offsets from there, and lifts it.
fn Screen.touch(self, at: Vec2, offsets: [Vec2]) {
  @tab.finger_down(css("canvas"), F64(at.x), F64(at.y))
  for by in offsets {
    @tab.finger_move(css("canvas"), F64(at.x) + F64(by.x), F64(at.y) + F64(by.y))
  }

  @tab.finger_up()
}

test "a finger that slides 8 pixels on the sink removes it, and one press brings it back" {
  set_time_limit(240s)

  (width, height) = each((390, 800), (768, 760))
  screen = open_roads(width, height)
  for slide in [vec2(-8, 0), vec2(8, 0), vec2(0, -8), vec2(0, 8)] {
    screen.tab.click("Start again")
    screen.touch(screen.road[0], [slide])
    expect changed(screen.tab) == "Removed 1 stop"
    screen.tab.click("Take back")
    expect screen.tab.is_disabled("Take back")
  }

  // The page only offers Undo for a web that isn't as it was built.
  screen.tab.click("Blank")
  expect not screen.tab.is_visible("Undo")
}

test "a finger that crosses a link and comes back has cut it" {
  set_time_limit(120s)

  screen = open_roads(390, 800)
  screen.touch(screen.middle_of_road() - vec2(12, 0), [vec2(24, 0), vec2(0, 0)])
  expect changed(screen.tab) == "Cut 1 link"
}

test "a finger that slides 8 pixels with Draw links its stop, as a still one does" {
  set_time_limit(120s)

  figures = [vec2(0, 0), vec2(-8, 0)].map(slide => {
    screen = open_roads(390, 800)
    screen.tab.click("Draw")
    screen.touch(screen.middle_of_road() - vec2(34, 0), [slide])
    expect changed(screen.tab) == "Added 1 stop · Drew 2 links"
    screen.tab.click("Play")
    wait(30s)
    screen.tab.click("Pause")
    screen.tab.texts(css(".figures"))
  })

  // The dice fall the same way on each run, so webs that differ soon have different figures.
  expect figures[0] == figures[1]
}
