import random { Rng }
import shading { vec2 }
import ./editing
import ./events { Event }
import ./helpers/webs { heap }
import ./parts { Link, StopId }
import ./traffic
import ./wording { average_trip }
import ./world { World }

// Asked for, delivered, turned away, seconds and links.
fn figures(world: World, focus: Color? = none) -> Text {
  minute = world.history.last_minute(focus)
  (seconds, links) = average_trip(minute)
  "{minute.asked} {minute.delivered} {minute.turned_away} {seconds} {links}"
}

fn verdict(world: World, focus: Color? = none) -> Str {
  world.history.last_minute(focus).verdict().label
}

const stop_c = 0
const stop_a = 1
const stop_b = 2

// C, A and B are in a row with no links, and B is a violet sink.
fn row() -> World {
  var world = World(:blank)
  for x in [0, 15, 30] { _ = world.network.add_stop(vec2(F32(x), 0)) }
  world.network.set_role(stop_b, :sink(:violet))
  world
}

fn run_to(edit world: World, second: Int, speed: F64 = 1.0) {
  while world.network.now < second * 60 { world.run(1.0 / 64.0, speed) }
}

test "three parcels count until their seconds are a minute old, at any speed" {
  var world = row()
  speed = each(0.2, 1.0, 5.0)
  world.network.connect(stop_a, stop_b)
  heap(edit world.network, stop_a, :violet, 3)
  expect figures(world) == "0 0 0 – –"
  for (second, expected, judged) in [
    (1, "3 2 0 0.6 1.0", "Piles are growing"),
    (2, "3 3 0 0.8 1.0", "Keeping up"),
    (60, "3 3 0 0.8 1.0", "Keeping up"),
    (61, "0 1 0 1.2 1.0", "Keeping up"),
    (62, "0 0 0 – –", "Nothing to carry"),
  ] {
    run_to(edit world, second, speed)
    expect figures(world) == expected and verdict(world) == judged
  }

  expect world.network.trip_ticks.sum() == 25 + 49 + 73
}

test "a trip goes on through a removal and a cut, and each parcel keeps its place" {
  var world = row()
  heap(edit world.network, stop_c, :violet, 1)
  world.run(20.0)
  heap(edit world.network, stop_a, :violet, 1)
  world.run(9.75)
  expect verdict(world) == "Nothing is arriving"

  world.run(0.25)
  world.network.remove_stop(stop_c, stop_a)
  world.network.connect(stop_a, stop_b)
  world.run(0.5)
  world.network.cut(0)
  world.run(0.5)
  expect figures(world) == "2 1 0 10.4 1.0"

  world.run(9.0)
  world.network.connect(stop_a, stop_b)
  world.run(1.0)
  expect figures(world) == "2 2 0 25.4 1.0"
}

test "a pour counts in the second of the tick that follows it" {
  var world = row()
  world.run(1.0)
  heap(edit world.network, stop_b, :violet, 1)
  world.run(0.75)
  expect figures(world) == "0 0 0 – –"
  world.run(0.25)
  expect figures(world) == "1 1 0 0.0 0.0"
}

test "a source with no links turns away all but 55, and pouring on it turns none away" {
  var world = row()
  world.network.set_role(stop_a, :source(:violet))
  world.supply = 600
  world.run(30.0)
  minute = world.history.last_minute(none)
  expect (world.network.made.sum(), world.network.count_out(:violet)) == (55, 55)
  expect 205 <= minute.turned_away <= 285 and minute.asked == minute.turned_away + 55
  expect verdict(world) == "Turning parcels away" and world.traces.bars.size == 1

  world.supply = 0
  editing.pour(edit world.network, vec2(15, 0), :violet)
  world.run(4.0)
  expect world.traces.bars.is_empty()
  world.run(56.0)
  expect figures(world) == "0 0 0 – –" and verdict(world) == "Nothing is arriving"
}

test "in its first minute, the Meadow makes 1,084 parcels and delivers 401" {
  var world = World(:meadow)
  world.run(60.0)
  expect world.network.made == [363, 362, 359, 0] and world.network.delivered == [127, 128, 146, 0]
  expect Color.all.map(color => world.network.count_out(color)) == [236, 234, 213, 0]
  expect figures(world).starts_with("1084 401 0 ") and verdict(world) == "Piles are growing"
  expect figures(world, :gold).starts_with("362 128 0 ")
}

fn trip_seconds(minute: Tally) -> F64 { F64(minute.trip_ticks) / F64(minute.delivered * 60) }

test "a hint of 0.5 nearly halves a trip on the Meadow" {
  set_time_limit(120s)

  var world = World(:meadow)
  world.run(300.0)
  expect 45.0 <= trip_seconds(world.history.last_minute(none)) <= 55.0

  world.network.hint = 5
  world.start_again()
  expect figures(world) == "0 0 0 – –"
  world.run(300.0)
  all = world.history.last_minute(none)
  expect 24.0 <= trip_seconds(all) <= 32.0

  each_color = [Color.coral, :gold, :aqua].map(color => world.history.last_minute(color))
  expect each_color.sum(one => one.asked) == all.asked
  expect each_color.sum(one => one.delivered) == all.delivered
  expect verdict(world, :violet) == "Nothing to carry"
}

test "an overloaded Maze turns away three parcels in four" {
  var world = World(:maze)
  (world.supply, world.network.hint) = (600, 10)
  world.run(180.0)
  minute = world.history.last_minute(none)
  expect 540 <= minute.asked <= 660 and minute.delivered == 150 and 390 <= minute.turned_away <= 510
  expect 27.0 <= trip_seconds(minute) <= 29.0 and average_trip(minute).1 == "16.0"
}

test "at any hint and any moment, the Maze's average trip is never under 16 links" {
  set_time_limit(120s)

  var world = World(:maze)
  (world.supply, world.network.hint) = (each(120, 600), each(0..=20))
  for _ in 0..180 {
    world.run(1.0)
    minute = world.history.last_minute(none)
    expect minute.trip_links >= 16 * minute.delivered
  }

  expect world.history.last_minute(none).delivered > 0
}

fn marks(world: World) -> List<(Size, List<Text>)> {
  marked = world.history.steps(none).filter(step => not step.activity.is_empty())
  marked.map(step => (step.number, step.activity.phrases()))
}

test "the steps cover the last five minutes, and a change marks the step of the next tick" {
  var world = row()
  world.run(9.75)
  world.set_hint(3)
  world.run(0.25)
  expect world.history.steps(none).map(step => (step.number, step.seconds)) == [(0, 10)]

  world.set_hint(20)
  world.set_hint(5)
  expect marks(world) == [(0, ["Hint 0.3"]), (1, ["Hint 0.5"])]

  world.run(299.0)
  steps = world.history.steps(none)
  expect steps.map(step => step.seconds) == List.filled(30, 10) + [9] and marks(world).size == 2
  world.run(1.0)
  expect world.history.steps(none).map(step => step.number) == List.filled_by(30, k => k + 1)
  expect marks(world) == [(1, ["Hint 0.5"])]

  world.set_supply(0)
  world.start_again()
  expect world.history.steps(none).is_empty()
}

// In how many of the next seconds this is the verdict.
fn seconds_judged(edit world: World, seconds: Int, label: Str) -> Int {
  var count = 0
  for _ in 0..seconds {
    world.run(1.0)
    count += Int(verdict(world) == label)
  }

  count
}

test "three bridges are enough, and two aren't" {
  var world = World(:bridges)
  world.run(180.0)
  expect seconds_judged(edit world, 60, "Keeping up") > 30
  before = world.history.last_minute(none)
  expect 320 <= before.asked <= 400 and 320 <= before.delivered <= 400
  expect 50.0 <= trip_seconds(before) <= 60.0

  world.use_tool((edit network) => editing.slash(edit network, vec2(4, -60), vec2(4, -25)))
  expect seconds_judged(edit world, 120, "Piles are growing") > 60
  after = world.history.last_minute(none)
  expect 320 <= after.asked <= 400 and 270 <= after.delivered <= 310 and after.turned_away == 0
  expect trip_seconds(after) > 60.0 and marks(world) == [(24, ["Cut 1 link"])]

  since = world.history.steps(none).filter(step => step.number >= 24)
  expect since.count(step => step.tally.delivered < step.tally.asked) >= 10
}

test "the web recovers once a cut bridge is taken back" {
  var world = World(:bridges)
  world.run(240.0)
  links = world.network.links.map(link => (link.a, link.b))
  world.use_tool((edit network) => editing.slash(edit network, vec2(4, -60), vec2(4, -25)))
  bridge = links.first_where(((a, b)) => not world.network.are_linked(a, b)) else panic("it's cut")
  world.run(120.0)
  before = world.history.last_minute(none)
  expect before.delivered < 320

  world.take_back()
  expect world.network.links.has(Link { a: bridge.0, b: bridge.1, parcel: none })
  expect world.history.last_minute(none) == before

  world.run(120.0)
  expect world.history.last_minute(none).delivered > 350 and verdict(world) == "Keeping up"
  expect marks(world) == [(24, ["Cut 1 link"]), (36, ["Took back 1 change"])]
}

// ## A slow model, which follows every parcel

// A link is named by the stop that its parcel left, and then the one that it's heading for.
type Spot = pile(StopId) | link(StopId, StopId) | delivered(tick: Int)

// `second` is the one that a parcel was asked for in.
data Tracked { color: Color, made_at: Int, second: Int, links: Int = 0, spot: Spot }

// Whatever moves goes to the end of `parcels`, so the first on a pile has waited there longest.
data Model { tick: Int = 0, parcels: List<Tracked> = [], refused: List<(Int, Color)> = [] }

// Returns false if there was no parcel to move.
fn Model.move(edit self, color: Color, from: Spot, to: Spot, links: Int = 0) -> ignorable Bool {
  found = @parcels.find_where(one => one.color == color and one.spot == from) else return false
  moved = @parcels.remove(found)
  @parcels.push(Tracked { ..moved, spot: to, links: moved.links + links })
  true
}

// It only goes by where each event happened, and never looks at a parcel's trip.
fn Model.watch(edit self, events: [Event]) {
  second = @tick / 60
  @tick += 1
  for event in events {
    match event {
      :made(at, color, _) =>
        @parcels.push(Tracked { color, made_at: @tick, second, spot: :pile(at) })
      :turned_away(_, color) => @refused.push((second, color))
      :left(link, parcel) => {
        (from, to) = (link.origin(parcel), link.target(parcel))
        expect @move(parcel.color, :pile(from), :link(from, to))
      }
      :landed(link, parcel) => {
        (from, to) = (link.origin(parcel), link.target(parcel))
        expect @move(parcel.color, :link(from, to), :pile(to), links: 1)
      }
      :delivered(at, color, _) => while @move(color, :pile(at), :delivered(@tick)) {}
    }
  }
}

fn Model.cut(edit self, link: Link) {
  for color in Color.all {
    @move(color, :link(link.a, link.b), :pile(link.a))
    @move(color, :link(link.b, link.a), :pile(link.b))
  }
}

fn Model.expect_tally(self, tally: Tally, from: Int, to: Int, focus: Color?) {
  ours = @parcels.filter(one => focus is none or one.color == focus)
  refused = @refused.count(((second, color)) => from <= second < to and (focus else color) == color)
  expect tally.turned_away == refused
  expect tally.asked == refused + ours.count(one => from <= one.second < to)
  expect tally.out_at_start == ours.count(one => is_out(one, from))
  expect tally.out_at_end == ours.count(one => is_out(one, to))

  var delivered = 0, ticks = 0, links = 0
  for one in ours {
    :delivered(tick) = one.spot else continue
    if tick <= from * 60 or tick > to * 60 { continue }
    expect tick - one.made_at >= 21 * one.links
    (delivered, ticks, links) = (delivered + 1, ticks + tick - one.made_at, links + one.links)
  }

  expect (delivered, ticks, links) == (tally.delivered, tally.trip_ticks, tally.trip_links)
}

fn is_out(one: Tracked, second: Int) -> Bool {
  one.second < second and not (one.spot is :delivered(tick) and tick <= second * 60)
}

fn edit_at_random(edit network: Network, edit model: Model, edit rng: Rng) {
  ids = network.stops.keys()
  (id, other) = (ids[rng.below(ids.size)], ids[rng.below(ids.size)])
  color = Color.all[rng.below(2)]
  match rng.below(8) {
    0 => network.connect(id, network.add_stop(vec2(0, 0)))
    1 => network.connect(id, other)
    2 => network.set_role(id, :source(color))
    3 => network.set_role(id, :sink(color))
    4 => network.hint = rng.below(21)
    5 => for _ in 0..5 {
      network.make(id, color)
      model.parcels.push(Tracked {
        color,
        made_at: model.tick,
        second: model.tick / 60,
        spot: :pile(id),
      })
    }
    6 => if network.links.find_where(link => link.touches(id)) is some(index) {
      model.cut(network.links[index])
      network.cut(index)
    }
    else => if id != other {
      for link in network.links.filter(link => link.touches(id)) { model.cut(link) }
      for each_color in Color.all {
        while model.move(each_color, :pile(id), :pile(other)) {}
      }

      network.remove_stop(id, other)
    }
  }
}

test "whatever is edited, the figures are those of a model that follows every parcel" {
  set_time_limit(120s)

  var rng = random.new(each(1..=20)), network = copy row().network
  var history = History(), model = Model {}
  for tick in 1..=90 * 60 {
    while rng.chance(if tick % 60 == 1 { 0.3 } else { 0.02 }) {
      edit_at_random(edit network, edit model, edit rng)
    }

    model.watch(traffic.tick(edit network, 600, edit rng))
    history.watch(network)
    if tick % 45 != 0 { continue }

    now = tick / 60
    for focus in [none, some(Color.coral), some(Color.gold)] {
      model.expect_tally(history.last_minute(focus), max(now - 60, 0), now, focus)
      for step in history.steps(focus) {
        model.expect_tally(step.tally, step.number * 10, min(step.number * 10 + 10, now), focus)
      }

      if now > 0 {
        model.expect_tally(history.tally(now - 1, now, focus), now - 1, now, focus)
      }
    }
  }
}
