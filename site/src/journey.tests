import random
import shading { vec2 }
import ./hand { Tool }
import ./helpers/gestures { gesture }
import ./helpers/webs { expect_really_there }
import ./traffic
import ./world { World }

// Three stops in a row, with a gold sink at the far end, and a hint that keeps parcels heading
// there.
fn row() -> Network {
  var network = Network()
  for k in 0..3 { _ = network.add_stop(vec2(F32(k) * 10, 0)) }
  network.connect(0, 1)
  network.connect(2, 1)
  network.set_role(2, :sink(:gold))
  network.hint = 20
  network
}

// Makes this many gold parcels at the first stop, and follows the last of them.
fn last_of(edit network: Network, count: Int) -> Journey {
  for _ in 0..count { network.make(0, :gold) }
  Journey.begin(network, [:made(0, :gold, count - 1)], none) else panic("a parcel was made")
}

fn run(edit network: Network, edit journey: Journey, ticks: Int) {
  var rng = random.new(1)
  for _ in 0..ticks {
    events = traffic.tick(edit network, 0, edit rng)
    journey.watch(network, events)
  }
}

test "a parcel waits its turn, and is the last of three to be delivered" {
  var network = row()
  var journey = last_of(edit network, 3)
  expect journey.place == :waiting(0) and journey.shortest == 2

  // It sets out at tick 49, after two crossings of 24 ticks.
  run(edit network, edit journey, 61)
  expect journey.place == :crossing(0, 1) and journey.position(network, 0) == vec2(5, 0)

  run(edit network, edit journey, 35)
  expect journey.place == :crossing(1, 2) and network.delivered[1] == 2
  run(edit network, edit journey, 1)
  expect journey.place == :delivered and journey.crossings == 2
  expect journey.path == [vec2(0, 0), vec2(10, 0), vec2(20, 0)]

  // Its time stops when it's delivered.
  run(edit network, edit journey, 10)
  expect journey.ticks == 97
}

test "only a parcel of the wanted color is picked" {
  var network = row()
  network.make(0, :gold)
  network.make(1, :aqua)
  events = [Event.made(0, :gold, 0), :made(1, :aqua, 0)]
  expect Journey.begin(network, events, :aqua)?.place == :waiting(1)
  expect Journey.begin(network, events, :coral) is none
}

test "a parcel is still followed when its link is cut, and when its stop goes" {
  var network = row()
  var journey = last_of(edit network, 1)
  run(edit network, edit journey, 5)
  network.cut(0)
  journey.catch_up_with_edits(network)
  expect journey.place == :waiting(0) and journey.path == [vec2(0, 0)]

  network.remove_stop(0, 1)
  journey.catch_up_with_edits(network)
  expect journey.place == :waiting(1) and journey.position(network, 0) == vec2(10, 0)

  run(edit network, edit journey, 25)
  expect journey.place == :delivered and (journey.crossings, journey.ticks) == (1, 30)
}

test "a parcel is still followed when its stop goes and comes back between two frames" {
  var network = row()
  var journey = last_of(edit network, 1)
  network.remove_stop(0, 1)
  network.put_back_stop(0, vec2(0, 0))
  journey.catch_up_with_edits(network)
  expect journey.place == :waiting(1)
}

// ## In a running world

type Cuts = List<u8> where it.size <= 30

test "a parcel that's followed is always really there, whatever is cut" (cuts: Cuts) {
  var world = World(:roads)
  world.tracking = :awaited(none)
  for cut in cuts {
    if cut < world.network.links.size { world.network.cut(cut) }
    world.run(0.5)
    expect_really_there(world)
  }
}

data Gesture { tool: Tool, stop: u8, drag: (i8, i8)? }
type Gestures = List<Gesture> where it.size <= 30

test "a parcel that's followed is always really there, whatever the tools do" (gestures: Gestures) {
  var world = World(:roads)
  for aimed in gestures {
    if world.tracking is :off { world.tracking = :awaited(none) }

    // Half of the gestures are aimed at the parcel itself.
    var at = world.network.stops.value_at(aimed.stop % world.network.stops.size).at
    if aimed.stop % 2 == 0 and world.tracking is :following(journey) {
      at = journey.position(world.network, 0)
    }

    var path: List<Vec2> = [at]
    if aimed.drag is some((x, y)) { path.push(at + vec2(F32(x), F32(y)) / 4) }
    gesture(edit world, aimed.tool, path) catch :last_stop {}
    world.run(0.3)
    expect_really_there(world)
  }
}
