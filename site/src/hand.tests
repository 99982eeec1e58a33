import shading { vec2 }
import ./geometry { distance_to_segment, span }
import ./helpers/gestures { Acts, gesture, mouse, mouse_at, perform }
import ./scenes { Scene }

test "a shaky tap with the scissors removes a stop, and a drag from it doesn't" {
  var world = World(:meadow)
  at = world.network.stops[0].at
  gesture(edit world, :cut, [at, at + vec2(0, -6)])
  expect world.network.stops.has(0)
  gesture(edit world, :cut, [at, at + vec2(0.5, 0.5)])
  expect not world.network.stops.has(0)
}

test "a pointer that isn't down changes nothing" (tool: Tool) {
  var world = World(:meadow), hand = Hand()
  hand.pick_up(tool)
  for at in [vec2(-50, -50), vec2(50, 50)] { expect hand.move(edit world, mouse_at(at)) is none }
  hand.hold(edit world, 1.0)
  expect hand.release(edit world, mouse) is none
  expect world.network == Scene.meadow.build(false)
}

test "pouring makes one parcel at once, and then 32 a second" {
  var world = World(:meadow), hand = Hand()
  hand.pick_up(:pour)
  expect hand.press(edit world, mouse_at(world.network.stops[3].at)) is none
  for _ in 0..4 { hand.hold(edit world, 0.25) }
  expect world.network.stops[3].piles() == [0, 0, 0, 33]
}

test "whatever the hand does, stops keep their distance" (acts: Acts) {
  var world = World(:blank), hand = Hand()
  for act in acts {
    perform(edit world, edit hand, act, (_, x, y) => vec2(F32(x), F32(y)) / 3)
  }

  network = world.network
  for id, stop in network.stops {
    expect network.stops.all((other, near) => other == id or (near.at - stop.at).length() >= 9)
  }
}

type Corners = List<(i8, i8)> where 1 <= it.size <= 4
type Strokes = List<(Tool, Corners)> where it.size <= 20

// A sink's badge is the widest, with a radius of 3.
test "whatever is drawn on any web, a link only touches the two stops that it joins" (
  scene: Scene,
  strokes: Strokes,
) {
  var world = World(scene)
  for (tool, corners) in strokes {
    path = corners.map(((x, y)) => vec2(F32(x), F32(y)) / 3)
    gesture(edit world, tool, path) catch :last_stop {}
  }

  network = world.network
  for link in network.links {
    (a, b) = span(network, link)
    for id, stop in network.stops {
      expect link.touches(id) or distance_to_segment(stop.at, a, b) > 2.99
    }
  }
}

// ## Several movers

fn finger_at(id: Int, at: Vec2) -> Point {
  Point { mover: :pointer(id), at, pixel: (F64(at.x), F64(at.y)) }
}

test "a hand that's down follows another mover only if its tool has acted already" {
  var world = World(:roads), hand = Hand()
  tool = each(Tool.all)
  hand.pick_up(tool)
  expect hand.press(edit world, mouse_at(vec2(0, 0))) is none and hand.is_down()
  expect hand.move(edit world, Point { mover: :keys, at: vec2(0, 20) }) is none

  is_loose = tool is :source | :sink | :look
  expect hand.cursor() == if is_loose { vec2(0, 20) } else { none }
  expect hand.release(edit world, :keys) is none and hand.is_down() == not is_loose
}

test "each finger's slide is measured from where that finger came down" {
  var world = World(:roads), hand = Hand()
  hand.pick_up(:look)
  for id in [2, 3] {
    expect hand.press(edit world, finger_at(id, vec2(F32(id) * 10, 0))) is none
  }

  expect hand.move(edit world, finger_at(2, vec2(11, 0))) is none and hand.at == vec2(30, 0)
  expect hand.move(edit world, finger_at(2, vec2(9, 0))) is none and hand.at == vec2(9, 0)
}

test "a drag that's refused as it begins hides the hand, unless a finger has slid on since" {
  var world = World(:blank), hand = Hand()
  for k in 0..160 { _ = world.network.add_stop(vec2(F32(k) * 30, 100)) }
  hand.pick_up(:draw)
  is_finger = each(false, true)
  notices = [vec2(0, 0), vec2(20, 0)].map(at => {
    point = if is_finger { finger_at(2, at) } else { mouse_at(at) }
    if hand.is_down() { hand.move(edit world, point) } else { hand.press(edit world, point) }
  })

  expect notices == [none, some(Notice.refused(:too_many_stops))] and not hand.is_down()
  expect hand.at == if is_finger { vec2(20, 0) } else { none }
}
