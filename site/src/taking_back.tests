// Taking back, in a world with no page. outline.tests has where the parcels go, and
// taking_back_page.tests has the button and the keys.
import random
import shading { Vec2, vec2 }
import ./colors { Color }
import ./hand { Tool }
import ./helpers/gestures { gesture }
import ./helpers/webs { expect_really_there }
import ./network { Network }
import ./outline { NoStopLeft }
import ./parts { Role, StopId, Trip }
import ./world { World }
import ./scenes { Scene }

// The web in words, without the help of an Outline.
fn described(network: Network) -> List<Text> {
  stops = network.stops.map((id, stop) => {
    role = match stop.role {
      :plain => "plain"
      :source(color) => "{color.name} source"
      :sink(color) => "{color.name} sink"
    }

    "{id} at {stop.at.x}, {stop.at.y} is {role}"
  })

  (stops + network.links.map(link => "{link.a} to {link.b}")).sorted()
}

test "one press brings back a tapped link, and the next all those of a drag" {
  var world = World(:meadow)
  whole = described(world.network)
  gesture(edit world, :cut, [vec2(-25, 45), vec2(-25, 30), vec2(-25, 15)], seconds_apart: 0.1)
  slashed = described(world.network)
  gesture(edit world, :cut, [world.network.stops[0].at.mix(world.network.stops[1].at, 0.5)])
  expect slashed.size == whole.size - 3 and described(world.network).size == whole.size - 4
  for wanted in [slashed, whole] {
    world.take_back()
    expect described(world.network) == wanted
  }
}

test "a source that was made a sink and then plain is a sink again, and then a source" {
  var world = World(:meadow)
  id = world.network.stops.keys().first_where(id => world.network.stops[id].role == :source(:coral))
    else panic("the Meadow has one")
  for _ in 0..2 { gesture(edit world, :sink, [world.network.stops[id].at]) }
  for role in [Role.plain, :sink(:violet), :source(:coral)] {
    expect world.network.stops[id].role == role
    world.take_back()
  }
}

test "a line loses its sink, then its source, and then leaves the page blank" {
  var world = World(:blank)
  gesture(edit world, :draw, [vec2(-15, 0), vec2(10, 0), vec2(29, 0)], seconds_apart: 0.1)
  gesture(edit world, :source, [vec2(-15, 0)])
  gesture(edit world, :sink, [vec2(29, 0)])
  for (first, last) in [
    (Role.source(:violet), Role.sink(:violet)),
    (:source(:violet), :plain),
    (:plain, :plain),
  ] {
    expect world.network.stops.values().map(stop => stop.role) == [first, :plain, :plain, last]
    world.take_back()
  }

  expect described(world.network).is_empty() and not world.has_changes()
}

test "of 51 changes, the last 50 can be taken back" {
  var world = World(:ring)
  for _ in 0..51 {
    gesture(edit world, :source, [world.network.stops[0].at], color: :gold)
  }

  for _ in 0..49 { world.take_back() }
  expect world.network.stops[0].role == :plain and world.has_changes()
  world.take_back()
  expect world.network.stops[0].role == :source(:gold) and not world.has_changes()
}

test "a web counts as edited until its changes are all taken back" {
  var world = World(:roads)
  (a, b) = (world.network.stops[0].at, world.network.stops[1].at)
  gesture(edit world, :cut, [a.mix(b, 0.5)])
  gesture(edit world, :draw, [a, b], seconds_apart: 0.1)
  expect described(world.network) == described(World(:roads).network)
  for _ in 0..2 {
    expect world.is_edited()
    world.take_back()
  }

  expect not world.is_edited()
}

test "a drawn link that's taken back leaves no scar, and a cut one loses its scar" {
  var world = World(:blank)
  gesture(edit world, :draw, [vec2(0, 0), vec2(44, 0)])
  world.run(10.0)
  gesture(edit world, :draw, [vec2(7, 26)])
  gesture(edit world, :cut, [vec2(7, 0)])
  gesture(edit world, :draw, [vec2(7, 26), vec2(7, 24), vec2(15, 4)])
  gesture(edit world, :draw, [vec2(0, 0), vec2(6, 11)])
  expect world.history.steps(none)[1].activity.phrases()
    == ["Added 2 stops", "Drew 3 links", "Cut 1 link"]
  for _ in 0..3 {
    world.run(1.0)
    expect world.traces.scars.size == 1
    world.take_back()
  }

  world.run(1.0)
  expect world.network.links.size == 3 and world.traces.scars.is_empty()
}

// ## A slow model

fn parcels_out(network: Network) -> List<Trip> {
  waiting =
    network.stops.values().flat_map(stop => Color.all.flat_map(color => stop.queue(color).list()))
  (waiting + network.links.filter_map(link => link.parcel?.trip)).sorted_by(
    trip => (trip.number, trip.began, trip.links)
  )
}

// The parcels that no links would take to any of these stops, once those on links are put back.
fn stranded(network: Network, staying: [StopId]) -> Int {
  var reached = Set.of(staying)
  while network.links.first_where(link => reached.has(link.a) != reached.has(link.b))
      is some(link) {
    for id in [link.a, link.b] { reached.add(id) }
  }

  network.stops.filter((id, _) => not reached.has(id)).values().sum(stop => stop.piles().sum())
    + network.links.count(link => link.parcel is not none and not reached.has(link.a))
}

// `webs` is a slow model, which has the whole network as it was before each change that's left.
fn expect_taken_back(edit world: World, edit webs: List<Network>) {
  before = copy world
  wanted = webs.last() else {
    expect not world.has_changes() and world.take_back() == 0 and world.network == before.network
    return
  }

  if wanted.stops.is_empty() and not parcels_out(world.network).is_empty() {
    expect world.take_back() fails NoStopLeft {}
    expect world.network == before.network and world.history == before.history
    return
  }

  staying = wanted.stops.keys().filter(id => before.network.stops.has(id))
  expect world.take_back() == stranded(before.network, staying)
  expect described(world.network) == described(wanted)
  expect parcels_out(world.network) == parcels_out(before.network)
  expect (world.network.now, world.network.hint) == (before.network.now, before.network.hint)
  for id, stop in world.network.stops { expect staying.has(id) or stop.piles().sum() == 0 }
  for link in world.network.links {
    expect link.parcel
      == before.network.links.first_where(other => other.joins(link.a, link.b))?.parcel
  }

  expect world.history.last_minute(none) == before.history.last_minute(none)
  for k, step in before.history.steps(none) {
    expect world.history.steps(none)[k].tally == step.tally
  }

  _ = webs.pop()
}

test "whatever the tools do as a web runs, taking back agrees with a model that copies it" {
  set_time_limit(120s)

  var world = World(each(Scene.blank, :roads, :maze)), rng = random.new(each(1..=6))
  var webs = List<Network>()
  for turn in 0..300 {
    // The first half piles up changes, and the second mostly takes them back.
    if rng.chance(if turn < 150 { 0.15 } else { 0.7 }) {
      expect_taken_back(edit world, edit webs)
    } else if rng.chance(0.03) {
      world.start_again()
      world.set_hint(rng.below(21))
    } else {
      var path = List<Vec2>()
      for _ in 0..=rng.below(2) * rng.below(4) {
        path.push(vec2(F32(rng.between(-80, 80)), F32(rng.between(-60, 60))))
      }

      stops = world.network.stops.values()
      if not stops.is_empty() and rng.chance(0.5) { path[0] = stops[rng.below(stops.size)].at }
      before = copy world.network
      gesture(edit world, Tool.all[rng.below(Tool.all.size)], path, seconds_apart: 0.1) catch _ {}
      if described(world.network) != described(before) { webs.push(before) }
      if webs.size > 50 { _ = webs.remove(0) }
    }

    expect world.has_changes() == not webs.is_empty()
    if world.tracking is :off { world.tracking = :awaited(:violet) }
    if rng.chance(0.5) {
      world.run(0.4)
      expect_really_there(world)
    }
  }
}
