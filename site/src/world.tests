import random
import shading { vec2 }
import ./hand { Hand, Tool }
import ./helpers/gestures { gesture }
import ./outline { NoStopLeft }
import ./parts { Role, StopId, Trip }
import ./wording { in_seconds }

// Returns how many parcels were made and how many were delivered.
fn run_minutes(edit world: World, minutes: Int) -> (Int, Int) {
  (made, delivered) = (world.network.made.sum(), world.network.delivered.sum())
  for _ in 0..minutes * 6 { world.run(10.0) }
  (world.network.made.sum() - made, world.network.delivered.sum() - delivered)
}

test "with no hint, every scene comes to deliver what it makes" {
  set_time_limit(120s)

  var world = World(each(Scene.meadow, :roads, :bridges, :ring, :maze))
  _ = run_minutes(edit world, 5)
  (made, delivered) = run_minutes(edit world, 2)
  expect delivered * 10 > made * 9 and made * 10 > world.supply * 2 * 8
}

test "the two roads both come into use" {
  var world = World(:roads)
  _ = run_minutes(edit world, 3)
  expect world.network.links.all(link => world.currents.along(link, :violet).abs() > 0.2)
}

// How many are out after ten minutes on Two roads, and the last minute's average trip in ticks.
fn settled_roads(supply: Supply, hint: Hint) -> (Int, Size) {
  var world = World(:roads)
  world.set_supply(supply)
  world.set_hint(hint)
  _ = run_minutes(edit world, 10)
  minute = world.history.last_minute(none)
  (world.network.count_out(:violet), minute.trip_ticks / minute.delivered)
}

// This is what the help says of the hint. A road carries 150 a minute at most, and two carry 300.
test "a strong hint helps where the short way can carry everything, and harms where it can't" {
  set_time_limit(120s)

  supply = each(30, 60, 90, 120, 180, 210, 240, 270)
  (blind, hinted) = (settled_roads(supply, 0), settled_roads(supply, 20))
  if supply < 150 {
    expect hinted.0 < blind.0 and hinted.1 < blind.1
  } else {
    expect hinted.0 > blind.0 and hinted.1 > blind.1
  }
}

test "Two roads has the figures that the README gives, with no hint and with 2.0" {
  set_time_limit(120s)

  (hint, out, seconds) = each((0, 28, "8.1"), (20, 65, "15.1"))
  settled = settled_roads(Scene.roads.supply, hint)
  expect settled.0 == out and in_seconds(settled.1) == seconds
}

test "a web counts as edited once a stop, a link or a role changes, and not as parcels move" {
  var world = World(:roads)
  world.network.hint = 10
  world.network.make(0, :gold)
  world.run(5.0)
  expect not world.is_edited()

  match each(0..4) {
    0 => _ = world.network.add_stop(vec2(0, 0))
    1 => world.network.connect(0, 9)
    2 => world.network.cut(0)
    else => world.network.set_role(0, :sink(:gold))
  }

  expect world.is_edited()
}

type Cuts = List<u8> where it.size <= 30

test "a parcel that's followed is always really there, whatever is cut" (cuts: Cuts) {
  var world = World(:roads)
  world.tracking = :awaited(none)
  for cut in cuts {
    if cut < world.network.links.size { world.network.cut(cut) }
    world.run(0.5)
    expect_really_there(world)
  }
}

data Gesture { tool: Tool, stop: u8, drag: (i8, i8)? }
type Gestures = List<Gesture> where it.size <= 30

test "a parcel that's followed is always really there, whatever the tools do" (gestures: Gestures) {
  var world = World(:roads), hand = Hand()
  for gesture in gestures {
    if world.tracking is :off { world.tracking = :awaited(none) }

    // Half of the gestures are aimed at the parcel itself.
    var at = world.network.stops.value_at(gesture.stop % world.network.stops.size).at
    if gesture.stop % 2 == 0 and world.tracking is :following(journey) {
      at = journey.position(world.network, 0)
    }

    hand.pick_up(gesture.tool)
    hand.press(edit world.network, at)
    if gesture.drag is some((x, y)) { hand.move(edit world.network, at + vec2(F32(x), F32(y)) / 4) }
    hand.release(edit world.network) catch :last_stop {}
    world.run(0.3)
    expect_really_there(world)
  }
}

fn expect_really_there(world: World) {
  :following(journey) = world.tracking else return
  ours = Trip {
    number: journey.number,
    began: world.network.now - journey.ticks,
    links: journey.crossings,
  }

  match journey.place {
    :waiting(at) => expect world.network.stops[at].queue(:violet).has(ours)
    :crossing(from, to) => expect world.network.links.any(
      link => link.parcel is some(parcel)
        and parcel.trip == ours
        and link.origin(parcel) == from
        and link.target(parcel) == to
    )
    :delivered => expect world.network.delivered[Int(Color.violet)] > 0
  }
}

// A number that depends on where every parcel was, at each second of a run with edits in it.
fn fingerprint(scene: Scene) -> Int {
  var world = World(scene), digest = 0
  for second in 0..90 {
    link = world.network.links[second % world.network.links.size]
    match second {
      20 | 50 => world.network.cut(second % world.network.links.size)
      30 => world.supply = 600
      40 | 70 => world.network.remove_stop(link.a, link.b)
      45 => for _ in 0..9 { world.network.make(link.a, :gold) }
      60 => world.network.hint = 5
      else => {}
    }

    world.run(1.0)
    var seen = world.network.links.map(other => other.parcel?.progress else -1)
    for _, stop in world.network.stops { seen += Color.all.map(color => Int(stop.pile(color))) }
    for number in seen { digest = (digest * 31 + number + 1) % 1_000_000_007 }
  }

  digest
}

// These numbers were taken before any trip was measured.
test "measuring doesn't change what any parcel does" {
  expect [Scene.meadow, :roads, :bridges, :ring, :maze].map(fingerprint)
    == [276131149, 74319075, 219424394, 664130463, 655353274]
}

test "starting again lifts the bar from a source that was turning parcels away" {
  var world = World(:maze)
  world.supply = 600
  world.run(30.0)
  expect world.traces.bars.size == 1
  world.empty_piles()
  expect world.traces.bars.is_empty() and world.network.turned_away.sum() == 0
}

// ## Taking back

// The web in words, without the help of an Outline.
fn described(network: Network) -> List<Text> {
  stops = network.stops.map((id, stop) => {
    role = match stop.role {
      :plain => "plain"
      :source(color) => "{color.name} source"
      :sink(color) => "{color.name} sink"
    }

    "{id} at {stop.at.x}, {stop.at.y} is {role}"
  })

  (stops + network.links.map(link => "{link.a} to {link.b}")).sorted()
}

fn parcels_out(network: Network) -> List<Trip> {
  waiting =
    network.stops.values().flat_map(stop => Color.all.flat_map(color => stop.queue(color).list()))
  (waiting + network.links.filter_map(link => link.parcel?.trip)).sorted_by(
    trip => (trip.number, trip.began, trip.links)
  )
}

// The parcels that no links would take to any of these stops, once those on links are put back.
fn stranded(network: Network, staying: [StopId]) -> Int {
  var reached = Set.of(staying)
  while network.links.first_where(link => reached.has(link.a) != reached.has(link.b))
      is some(link) {
    for id in [link.a, link.b] { reached.add(id) }
  }

  network.stops.filter((id, _) => not reached.has(id)).values().sum(stop => stop.piles().sum())
    + network.links.count(link => link.parcel is not none and not reached.has(link.a))
}

// `webs` is a slow model, which has the whole network as it was before each change that's left.
fn expect_taken_back(edit world: World, edit webs: List<Network>) {
  before = copy world
  wanted = webs.last() else {
    expect not world.has_changes() and world.take_back() == 0 and world.network == before.network
    return
  }

  if wanted.stops.is_empty() and not parcels_out(world.network).is_empty() {
    expect world.take_back() fails NoStopLeft {}
    expect world.network == before.network and world.history == before.history
    return
  }

  staying = wanted.stops.keys().filter(id => before.network.stops.has(id))
  expect world.take_back() == stranded(before.network, staying)
  expect described(world.network) == described(wanted)
  expect parcels_out(world.network) == parcels_out(before.network)
  expect (world.network.now, world.network.hint) == (before.network.now, before.network.hint)
  for id, stop in world.network.stops { expect staying.has(id) or stop.piles().sum() == 0 }
  for link in world.network.links {
    expect link.parcel
      == before.network.links.first_where(other => other.joins(link.a, link.b))?.parcel
  }

  expect world.history.last_minute(none) == before.history.last_minute(none)
  for k, step in before.history.steps(none) {
    expect world.history.steps(none)[k].tally == step.tally
  }

  _ = webs.pop()
}

test "whatever the tools do as a web runs, taking back agrees with a model that copies it" {
  set_time_limit(120s)

  var world = World(each(Scene.blank, :roads, :maze)), rng = random.new(each(1..=6))
  var webs = List<Network>()
  for turn in 0..300 {
    // The first half piles up changes, and the second mostly takes them back.
    if rng.chance(if turn < 150 { 0.15 } else { 0.7 }) {
      expect_taken_back(edit world, edit webs)
    } else if rng.chance(0.03) {
      world.empty_piles()
      world.set_hint(rng.below(21))
    } else {
      var path = List<Vec2>()
      for _ in 0..=rng.below(2) * rng.below(4) {
        path.push(vec2(F32(rng.between(-80, 80)), F32(rng.between(-60, 60))))
      }

      stops = world.network.stops.values()
      if not stops.is_empty() and rng.chance(0.5) { path[0] = stops[rng.below(stops.size)].at }
      before = copy world.network
      gesture(edit world, Tool.all[rng.below(Tool.all.size)], path, seconds_apart: 0.1) catch _ {}
      if described(world.network) != described(before) { webs.push(before) }
      if webs.size > 50 { _ = webs.remove(0) }
    }

    expect world.has_changes() == not webs.is_empty()
    if world.tracking is :off { world.tracking = :awaited(:violet) }
    if rng.chance(0.5) {
      world.run(0.4)
      expect_really_there(world)
    }
  }
}

test "a web counts as edited until its changes are all taken back" {
  var world = World(:roads)
  (a, b) = (world.network.stops[0].at, world.network.stops[1].at)
  gesture(edit world, :cut, [a.mix(b, 0.5)])
  gesture(edit world, :draw, [a, b], seconds_apart: 0.1)
  expect described(world.network) == described(World(:roads).network)
  for _ in 0..2 {
    expect world.is_edited()
    world.take_back()
  }

  expect not world.is_edited()
}

test "one press brings back a tapped link, and the next all those of a drag" {
  var world = World(:meadow)
  whole = described(world.network)
  gesture(edit world, :cut, [vec2(-25, 45), vec2(-25, 30), vec2(-25, 15)], seconds_apart: 0.1)
  slashed = described(world.network)
  gesture(edit world, :cut, [world.network.stops[0].at.mix(world.network.stops[1].at, 0.5)])
  expect slashed.size == whole.size - 3 and described(world.network).size == whole.size - 4
  for wanted in [slashed, whole] {
    world.take_back()
    expect described(world.network) == wanted
  }
}

test "a source that was made a sink and then plain is a sink again, and then a source" {
  var world = World(:meadow)
  id = world.network.stops.keys().first_where(id => world.network.stops[id].role == :source(:coral))
    else panic("the Meadow has one")
  for _ in 0..2 { gesture(edit world, :sink, [world.network.stops[id].at]) }
  for role in [Role.plain, :sink(:violet), :source(:coral)] {
    expect world.network.stops[id].role == role
    world.take_back()
  }
}

test "a line loses its sink, then its source, and then leaves the page blank" {
  var world = World(:blank)
  gesture(edit world, :draw, [vec2(-15, 0), vec2(10, 0), vec2(29, 0)], seconds_apart: 0.1)
  gesture(edit world, :source, [vec2(-15, 0)])
  gesture(edit world, :sink, [vec2(29, 0)])
  for (first, last) in [
    (Role.source(:violet), Role.sink(:violet)),
    (:source(:violet), :plain),
    (:plain, :plain),
  ] {
    expect world.network.stops.values().map(stop => stop.role) == [first, :plain, :plain, last]
    world.take_back()
  }

  expect described(world.network).is_empty() and not world.has_changes()
}

test "of 51 changes, the last 50 can be taken back" {
  var world = World(:ring)
  for _ in 0..51 {
    gesture(edit world, :source, [world.network.stops[0].at], color: :gold)
  }

  for _ in 0..49 { world.take_back() }
  expect world.network.stops[0].role == :plain and world.has_changes()
  world.take_back()
  expect world.network.stops[0].role == :source(:gold) and not world.has_changes()
}
