// Taps and drags, as a finger makes them on the picture.
import random
import shading { Vec2, direction, vec2 }
import test_tabs { BrowserTab, css, wait }
import ./activity { Activity }
import ./editing
import ./hand { Tool }
import ./helpers/reading { changed, figures }
import ./helpers/using { choose_paused, on_canvas, open_page }
import ./network { Network }
import ./outline { Outline }
import ./scenes { Scene }

with test_tabs

// A touch screen that shows a web, paused and empty.
data Screen { tab: BrowserTab, is_upright: Bool }

fn open_touch(scene: Scene, width: Int, height: Int) -> Screen {
  tab = open_page(size: (width, height), has_touch: true)
  choose_paused(tab, scene)
  Screen { tab, is_upright: height > width }
}

fn Screen.pixel(self, at: Vec2) -> Vec2 {
  (x, y) = on_canvas(@tab, at, is_upright: @is_upright)
  vec2(F32(x), F32(y))
}

// The pixel that's this many links along the short road of Two roads, counting from its sink.
fn Screen.on_road(self, links: F32) -> Vec2 {
  // That road is built last, from its source to its sink.
  stops = Scene.roads.build(@is_upright).stops.values().reversed()
  whole = links.to_int_clamped(0, 4)
  @pixel(stops[whole].at.mix(stops[whole + 1].at, links - F32(whole)))
}

// Puts a finger down, slides it to each of these offsets from there, and lifts it.
fn Screen.touch(self, at: Vec2, offsets: [Vec2]) {
  @tab.finger_down(css("canvas"), F64(at.x), F64(at.y))
  for by in offsets {
    @tab.finger_move(css("canvas"), F64(at.x) + F64(by.x), F64(at.y) + F64(by.y))
  }

  @tab.finger_up()
}

test "a finger that slides 8 pixels on the sink removes it, and one press brings it back" {
  set_time_limit(240s)

  (width, height) = each((390, 800), (768, 760))
  screen = open_touch(:roads, width, height)
  for slide in [vec2(-8, 0), vec2(8, 0), vec2(0, -8), vec2(0, 8)] {
    screen.tab.click("Start again")
    screen.touch(screen.on_road(0), [slide])
    expect changed(screen.tab) == "Removed 1 stop"
    screen.tab.click("Take back")
    expect screen.tab.is_disabled("Take back")
  }

  // The page only offers Undo for a web that isn't as it was built.
  screen.tab.click("Blank")
  expect not screen.tab.is_visible("Undo")
}

test "a finger that crosses a link and comes back has cut it" {
  set_time_limit(120s)

  screen = open_touch(:roads, 390, 800)
  screen.touch(screen.on_road(2.5) - vec2(12, 0), [vec2(24, 0), vec2(0, 0)])
  expect changed(screen.tab) == "Cut 1 link"
}

test "a finger that slides 8 pixels with Draw links its stop, as a still one does" {
  set_time_limit(120s)

  figures = [vec2(0, 0), vec2(-8, 0)].map(slide => {
    screen = open_touch(:roads, 390, 800)
    screen.tab.click("Draw")
    screen.touch(screen.on_road(2.5) - vec2(34, 0), [slide])
    expect changed(screen.tab) == "Added 1 stop · Drew 2 links"
    screen.tab.click("Play")
    wait(30s)
    screen.tab.click("Pause")
    screen.tab.texts(css(".figures"))
  })

  // The dice fall the same way on each run, so webs that differ soon have different figures.
  expect figures[0] == figures[1]
}

test "a mouse that slides 8 pixels in a small window has dragged" {
  set_time_limit(120s)

  screen = open_touch(:roads, 390, 800)
  screen.tab.click("Draw")
  at = screen.on_road(2.5) - vec2(34, 0)
  screen.tab.point_at(css("canvas"), F64(at.x), F64(at.y))
  screen.tab.pointer_down()
  screen.tab.point_at(css("canvas"), F64(at.x) - 8.0, F64(at.y))
  screen.tab.pointer_up()
  expect changed(screen.tab) == "Added 1 stop"
}

// ## Any touch

// A slow model of what a tool does. A tap's path has one place, and a drag's has more.
fn use_on_model(edit network: Network, tool: Tool, path: [Vec2]) {
  match (tool, path.size == 1) {
    (:cut, true) => editing.snip(edit network, path[0])
    (:cut, false) => for k in 1..path.size { editing.slash(edit network, path[k - 1], path[k]) }
    (:draw, true) => _ = editing.settle(edit network, path[0])
    (:draw, false) => {
      var anchor = editing.start_stroke(edit network, path[0])
      for k in 1..path.size {
        editing.extend_stroke(edit network, edit anchor, path[k - 1], path[k])
      }

      editing.finish_stroke(edit network, anchor, path[path.size - 1])
    }
    (:source, _) => editing.toggle_role(edit network, path[0], :source(:violet))
    else => panic("the model has no such tool")
  }
}

test "in any window, a finger has tapped just if it stayed within 10 pixels" {
  set_time_limit(480s)

  (width, height) = each((390, 800), (768, 760), (2560, 1440))
  screen = open_touch(:bridges, width, height)
  var network = Scene.bridges.build(screen.is_upright), rng = random.new(width)

  // This gives the chart a step to read, before there's any edit.
  screen.tab.type("Hint of distance", "10")
  var expected = Activity { hint: 10 }
  for turn in 0..20 {
    tool = [Tool.cut, :draw, :cut, :draw, :source][turn % 5]
    screen.tab.click(tool.label)

    // With no GPU, a notice lies across the picture's upper half. Cut is aimed at a stop, where
    // its taps and drags differ most.
    var at = vec2(F32(rng.between(-40, 40)), F32(rng.between(0, 40)))
    stops = network.stops.values().filter(stop => stop.at.y > 0)
    if tool == :cut { at = stops[rng.below(stops.size)].at + at / 30 }

    reaches = List.filled_by(3, _ => [0, 4, 7, 9.9, 9.9, 9.9, 10.1, 25][rng.below(8)])
    offsets = reaches.map(reach => direction(F32(rng.float() * 6.3)) * F32(reach))
    pixel = screen.pixel(at)
    screen.touch(pixel, offsets)

    var path: List<Vec2> = [at]
    scale = (screen.pixel(at + vec2(10, 0)).x - pixel.x) / 10
    if reaches.any(reach => reach > 10) { path += offsets.map(by => at + by / scale) }
    before = Outline.of(network)
    use_on_model(edit network, tool, path)
    expected.add_edit(before, Outline.of(network))
    expect changed(screen.tab) == expected.phrases().join(" · ")
  }
}

test "a slide of exactly 10 pixels is a tap, however the browser rounds its ends" {
  set_time_limit(240s)

  // An F32 is rounded more coarsely from 256 up.
  screen = open_touch(:roads, 390, 800)
  screen.tab.click("Draw")
  y = screen.on_road(2.5).y
  for tenths in 0..5 {
    screen.tab.click("Start again")
    screen.touch(vec2(255.5 + F32(tenths) / 10, y), [vec2(10, 0)])
    expect changed(screen.tab) == "Added 1 stop · Drew 2 links"
    screen.tab.click("Take back")
  }
}

test "a finger drags at the picture's edge too, where what it draws can't follow it" {
  set_time_limit(120s)

  (slide, edit_made) = each((9, "Added 1 stop · Drew 1 link"), (11, "Added 1 stop"))
  screen = open_touch(:blank, 390, 800)
  screen.touch(vec2(65, 250), [])
  screen.tab.click("Start again")
  screen.touch(vec2(20, 250), [vec2(F32(-slide), 0)])
  expect changed(screen.tab) == edit_made
}

test "a finger that slides a little pours on, and looks at, the place where it came down" {
  set_time_limit(120s)

  screen = open_touch(:roads, 390, 800)
  screen.tab.click("Pour")

  // The slide ends nearer the next stop, which would get a full pile of its own.
  at = screen.on_road(2.45)
  screen.tab.finger_down(css("canvas"), F64(at.x), F64(at.y))
  screen.tab.finger_move(css("canvas"), F64(at.x), F64(at.y) - 8.0)
  wait(3s)
  screen.tab.finger_up()
  expect changed(screen.tab) == "Poured 55 violet"

  screen.tab.click("Look")
  screen.touch(screen.on_road(2.95), [vec2(0, -8)])
  expect screen.tab.texts(css(".link-card li"))[0].contains("55")
}

// ## Two fingers

test "a second finger neither turns a tap into a drag, nor a drag into a tap" {
  set_time_limit(120s)

  (slide, edit_made) = each((8.0, "Removed 1 stop"), (-30.0, "Cut 1 link"))
  screen = open_touch(:roads, 390, 800)
  at = if slide > 0.0 { screen.on_road(0) } else { screen.on_road(2.5) + vec2(12, 0) }
  (x, y) = (F64(at.x), F64(at.y))
  screen.tab.finger_down(css("canvas"), x, y, finger: 1)
  screen.tab.finger_down(css("canvas"), x - 40.0, y + 20.0, finger: 2)
  screen.tab.finger_move(css("canvas"), x - 100.0, y + 40.0, finger: 2)
  screen.tab.finger_up(finger: 2)
  screen.tab.finger_move(css("canvas"), x + slide, y, finger: 1)
  screen.tab.finger_up(finger: 1)
  expect changed(screen.tab) == edit_made
}

test "a second finger doesn't disturb the first" {
  set_time_limit(120s)

  tab = open_page(showing: "Ledger")
  tab.click("Pause")
  tab.click("Pour")
  (first, second) = (on_canvas(tab, vec2(0, 0)), on_canvas(tab, vec2(30, 20)))
  tab.finger_down(css("canvas"), first.0, first.1, finger: 1)
  tab.finger_down(css("canvas"), second.0, second.1, finger: 2)
  tab.finger_move(css("canvas"), second.0 + 20.0, second.1, finger: 2)
  tab.finger_up(finger: 2)
  wait(3s)
  expect figures(tab, :violet).made == 55
}

test "a second finger makes a change of its own with Sink, and none with Draw" {
  set_time_limit(120s)

  (tool, edits_made, changes) =
    each(("Sink", "Added 2 stops · Placed 2 sinks", 2), ("Draw", "Added 1 stop", 1))
  screen = open_touch(:blank, 1100, 700)
  screen.tab.click(tool)
  for k, at in [screen.pixel(vec2(-40, 20)), screen.pixel(vec2(40, 20))] {
    screen.tab.finger_down(css("canvas"), F64(at.x), F64(at.y), finger: k + 1)
  }

  for finger in each([1, 2], [2, 1]) { screen.tab.finger_up(finger: finger) }
  expect changed(screen.tab) == edits_made
  for _ in 0..changes {
    expect not screen.tab.is_disabled("Take back")
    screen.tab.click("Take back")
  }

  expect screen.tab.is_disabled("Take back")
}
