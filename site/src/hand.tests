import shading { vec2 }
import ./geometry { distance_to_segment, span }
import ./helpers/gestures { Acts, gesture, perform }
import ./scenes { Scene }
import ./world { World }

test "a shaky tap with the scissors removes a stop, and a drag from it doesn't" {
  var world = World(:meadow)
  at = world.network.stops[0].at
  gesture(edit world, :cut, [at, at + vec2(0, -6)])
  expect world.network.stops.has(0)
  gesture(edit world, :cut, [at, at + vec2(0.5, 0.5)])
  expect not world.network.stops.has(0)
}

test "a pointer that isn't down changes nothing" (tool: Tool) {
  var network = Scene.meadow.build(false), hand = Hand()
  hand.pick_up(tool)
  hand.move(edit network, vec2(-50, -50))
  hand.move(edit network, vec2(50, 50))
  hand.hold(edit network, 1.0)
  hand.release(edit network)
  expect network == Scene.meadow.build(false)
}

test "pouring makes one parcel at once, and then 32 a second" {
  var network = Scene.meadow.build(false), hand = Hand()
  hand.pick_up(:pour)
  hand.press(edit network, network.stops[3].at)
  for _ in 0..4 { hand.hold(edit network, 0.25) }
  expect network.stops[3].piles() == [0, 0, 0, 33]
}

test "whatever the hand does, stops keep their distance" (acts: Acts) {
  var world = World(:blank), hand = Hand()
  for act in acts {
    perform(edit world, edit hand, act, (_, x, y) => vec2(F32(x), F32(y)) / 3)
  }

  network = world.network
  for id, stop in network.stops {
    expect network.stops.all((other, near) => other == id or (near.at - stop.at).length() >= 9)
  }
}

type Corners = List<(i8, i8)> where 1 <= it.size <= 4
type Strokes = List<(Tool, Corners)> where it.size <= 20

// A sink's badge is the widest, with a radius of 3.
test "whatever is drawn on any web, a link only touches the two stops that it joins" (
  scene: Scene,
  strokes: Strokes,
) {
  var world = World(scene)
  for (tool, corners) in strokes {
    path = corners.map(((x, y)) => vec2(F32(x), F32(y)) / 3)
    gesture(edit world, tool, path) catch :last_stop {}
  }

  network = world.network
  for link in network.links {
    (a, b) = span(network, link)
    for id, stop in network.stops {
      expect link.touches(id) or distance_to_segment(stop.at, a, b) > 2.99
    }
  }
}
