import shading { vec2 }
import ./hand { Hand, Tool }
import ./parts { Trip }

// Returns how many parcels were made and how many were delivered.
fn run_minutes(edit world: World, minutes: Int) -> (Int, Int) {
  (made, delivered) = (world.network.made.sum(), world.network.delivered.sum())
  for _ in 0..minutes * 6 { world.run(10.0) }
  (world.network.made.sum() - made, world.network.delivered.sum() - delivered)
}

test "with no hint, every scene comes to deliver what it makes" {
  set_time_limit(120s)

  var world = World(each(Scene.meadow, :roads, :bridges, :ring, :maze))
  _ = run_minutes(edit world, 5)
  (made, delivered) = run_minutes(edit world, 2)
  expect delivered * 10 > made * 9 and made * 10 > world.supply * 2 * 8
}

test "the two roads both come into use" {
  var world = World(:roads)
  _ = run_minutes(edit world, 3)
  expect world.network.links.all(link => world.currents.along(link, :violet).abs() > 0.2)
}

test "a web counts as edited once a stop, a link or a role changes, and not as parcels move" {
  var world = World(:roads)
  world.network.hint = 10
  world.network.make(0, :gold)
  world.run(5.0)
  expect not world.is_edited()

  match each(0..4) {
    0 => _ = world.network.add_stop(vec2(0, 0))
    1 => world.network.connect(0, 9)
    2 => world.network.cut(0)
    else => world.network.set_role(0, :sink(:gold))
  }

  expect world.is_edited()
}

type Cuts = List<u8> where it.size <= 30

test "a parcel that's followed is always really there, whatever is cut" (cuts: Cuts) {
  var world = World(:roads)
  world.tracking = :awaited(none)
  for cut in cuts {
    if cut < world.network.links.size { world.network.cut(cut) }
    world.run(0.5)
    expect_really_there(world)
  }
}

data Gesture { tool: Tool, stop: u8, drag: (i8, i8)? }
type Gestures = List<Gesture> where it.size <= 30

test "a parcel that's followed is always really there, whatever the tools do" (gestures: Gestures) {
  var world = World(:roads), hand = Hand()
  for gesture in gestures {
    if world.tracking is :off { world.tracking = :awaited(none) }

    // Half of the gestures are aimed at the parcel itself.
    var at = world.network.stops.value_at(gesture.stop % world.network.stops.size).at
    if gesture.stop % 2 == 0 and world.tracking is :following(journey) {
      at = journey.position(world.network, 0)
    }

    hand.pick_up(gesture.tool)
    hand.press(edit world.network, at)
    if gesture.drag is some((x, y)) { hand.move(edit world.network, at + vec2(F32(x), F32(y)) / 4) }
    hand.release(edit world.network) catch :last_stop {}
    world.run(0.3)
    expect_really_there(world)
  }
}

fn expect_really_there(world: World) {
  :following(journey) = world.tracking else return
  ours = Trip {
    number: journey.number,
    began: world.network.now - journey.ticks,
    links: journey.crossings,
  }

  match journey.place {
    :waiting(at) => expect world.network.stops[at].queue(:violet).has(ours)
    :crossing(from, to) => expect world.network.links.any(
      link => link.parcel is some(parcel)
        and parcel.trip == ours
        and link.origin(parcel) == from
        and link.target(parcel) == to
    )
    :delivered => expect world.network.delivered[Int(Color.violet)] > 0
  }
}

// A number that depends on where every parcel was, at each second of a run with edits in it.
fn fingerprint(scene: Scene) -> Int {
  var world = World(scene), digest = 0
  for second in 0..90 {
    link = world.network.links[second % world.network.links.size]
    match second {
      20 | 50 => world.network.cut(second % world.network.links.size)
      30 => world.supply = 600
      40 | 70 => world.network.remove_stop(link.a, link.b)
      45 => for _ in 0..9 { world.network.make(link.a, :gold) }
      60 => world.network.hint = 5
      else => {}
    }

    world.run(1.0)
    var seen = world.network.links.map(other => other.parcel?.progress else -1)
    for _, stop in world.network.stops { seen += Color.all.map(color => Int(stop.pile(color))) }
    for number in seen { digest = (digest * 31 + number + 1) % 1_000_000_007 }
  }

  digest
}

// These numbers were taken before any trip was measured.
test "measuring doesn't change what any parcel does" {
  expect [Scene.meadow, :roads, :bridges, :ring, :maze].map(fingerprint)
    == [276131149, 74319075, 219424394, 664130463, 655353274]
}

test "starting again lifts the bar from a source that was turning parcels away" {
  var world = World(:maze)
  world.supply = 600
  world.run(30.0)
  expect world.traces.bars.size == 1
  world.empty_piles()
  expect world.traces.bars.is_empty() and world.network.turned_away.sum() == 0
}
