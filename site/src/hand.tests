import shading { vec2 }
import ./geometry { distance_to_segment, span }
import ./scenes { Scene }

fn drag(edit network: Network, tool: Tool, path: [Vec2]) {
  var hand = Hand()
  hand.pick_up(tool)
  hand.press(edit network, path[0])
  for at in path[1..] { hand.move(edit network, at) }
  hand.release(edit network)
}

test "a shaky tap with the scissors removes a stop, and a drag from it doesn't" {
  var network = Scene.meadow.build(false)
  at = network.stops[0].at
  drag(edit network, :cut, [at, at + vec2(0, -6)])
  expect network.stops.has(0)
  drag(edit network, :cut, [at, at + vec2(0.5, 0.5)])
  expect not network.stops.has(0)
}

test "a pointer that isn't down changes nothing" (tool: Tool) {
  var network = Scene.meadow.build(false), hand = Hand()
  hand.pick_up(tool)
  hand.move(edit network, vec2(-50, -50))
  hand.move(edit network, vec2(50, 50))
  hand.hold(edit network, 1.0)
  hand.release(edit network)
  expect network == Scene.meadow.build(false)
}

test "pouring makes one parcel at once, and then 32 a second" {
  var network = Scene.meadow.build(false), hand = Hand()
  hand.pick_up(:pour)
  hand.press(edit network, network.stops[3].at)
  for _ in 0..4 { hand.hold(edit network, 0.25) }
  expect network.stops[3].piles() == [0, 0, 0, 33]
}

type Motion = pick_up(Tool) | press(i8, i8) | move(i8, i8) | release | withdraw
type Motions = List<Motion> where it.size <= 40

test "whatever the hand does, stops keep their distance" (motions: Motions) {
  var network = Network(), hand = Hand()
  for motion in motions {
    match motion {
      :pick_up(tool) => hand.pick_up(tool)
      :press(x, y) => hand.press(edit network, vec2(F32(x), F32(y)) / 3)
      :move(x, y) => hand.move(edit network, vec2(F32(x), F32(y)) / 3)
      :release => hand.release(edit network) catch :last_stop {}
      :withdraw => hand.withdraw()
    }
  }

  for id, stop in network.stops {
    expect network.stops.all((other, near) => other == id or (near.at - stop.at).length() >= 9)
  }
}

type Corners = List<(i8, i8)> where 1 <= it.size <= 4
type Strokes = List<(Tool, Corners)> where it.size <= 20

// A sink's badge is the widest, with a radius of 3.
test "whatever is drawn on any web, a link only touches the two stops that it joins" (
  scene: Scene,
  strokes: Strokes,
) {
  var network = scene.build(false)
  for (tool, corners) in strokes {
    path = corners.map(((x, y)) => vec2(F32(x), F32(y)) / 3)
    drag(edit network, tool, path) catch :last_stop {}
  }

  for link in network.links {
    (a, b) = span(network, link)
    for id, stop in network.stops {
      expect link.touches(id) or distance_to_segment(stop.at, a, b) > 2.99
    }
  }
}
