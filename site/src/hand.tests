import shading { vec2 }
import ./scenes { Scene }

fn drag(edit network: Network, tool: Tool, path: [Vec2]) {
  var hand = Hand()
  hand.pick_up(tool)
  hand.press(edit network, path[0])
  for at in path[1..] { hand.move(edit network, at) }
  hand.release(edit network)
}

test "a shaky tap with the scissors removes a stop, and a drag from it doesn't" {
  var network = Scene.meadow.build(false)
  at = network.stops[0].at
  drag(edit network, :cut, [at, at + vec2(0, -6)])
  expect network.stops.has(0)
  drag(edit network, :cut, [at, at + vec2(0.5, 0.5)])
  expect not network.stops.has(0)
}

test "a pointer that isn't down changes nothing" (tool: Tool) {
  var network = Scene.meadow.build(false), hand = Hand()
  hand.pick_up(tool)
  hand.move(edit network, vec2(-50, -50))
  hand.move(edit network, vec2(50, 50))
  hand.hold(edit network, 1.0)
  hand.release(edit network)
  expect network == Scene.meadow.build(false)
}

test "pouring makes one parcel at once, and then 32 a second" {
  var network = Scene.meadow.build(false), hand = Hand()
  hand.pick_up(:pour)
  hand.press(edit network, network.stops[3].at)
  for _ in 0..4 { hand.hold(edit network, 0.25) }
  expect network.stops[3].piles == [0, 0, 0, 33]
}

type Motion = pick_up(Tool) | press(i8, i8) | move(i8, i8) | release | withdraw
type Motions = List<Motion> where it.size <= 40

test "whatever the hand does, stops keep their distance" (motions: Motions) {
  var network = Network(), hand = Hand()
  for motion in motions {
    match motion {
      :pick_up(tool) => hand.pick_up(tool)
      :press(x, y) => hand.press(edit network, vec2(F32(x), F32(y)) / 3)
      :move(x, y) => hand.move(edit network, vec2(F32(x), F32(y)) / 3)
      :release => hand.release(edit network) catch :last_stop {}
      :withdraw => hand.withdraw()
    }
  }

  for id, stop in network.stops {
    expect network.stops.all((other, near) => other == id or (near.at - stop.at).length() >= 9)
  }
}
