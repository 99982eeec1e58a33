import shading { vec2 }
import ./colors { Counts, color_count, no_counts }
import ./helpers/webs { linked_pair }
import ./parts { Role, Trip }
import ./scenes { Scene }
import ./slope { Hint }

// A square grid of stops, numbered in rows, with a coral source and sink at opposite corners.
fn grid(side: Int) -> Network {
  var network = Network()
  for k in 0..side * side {
    id = network.add_stop(vec2(F32(k % side), F32(k / side)))
    if k % side > 0 { network.connect(id - 1, id) }
    if k >= side { network.connect(id - side, id) }
  }

  network.set_role(0, :source(:coral))
  network.set_role(side * side - 1, :sink(:coral))
  network
}

// Returns how many links were crossed.
fn run(edit network: Network, seconds: Int) -> Int {
  var rng = random.new(1), crossings = 0
  for _ in 0..seconds * ticks_per_second {
    crossings += tick(edit network, 240, edit rng).count(event => event is :landed(_, _))
  }

  crossings
}

test "with no hint, piles form a slope that delivers nearly all that's made" {
  var network = grid(4)
  _ = run(edit network, 60)
  (made, delivered) = (network.made[0], network.delivered[0])
  _ = run(edit network, 30)
  expect 90 < network.made[0] - made < 150
  expect (network.delivered[0] - delivered) * 10 > (network.made[0] - made) * 8

  // At any one tick the source's parcels may all be on links, so the piles are added up over time.
  var at_source = 0, halfway = 0, rng = random.new(2)
  for _ in 0..30 * ticks_per_second {
    _ = tick(edit network, 240, edit rng)
    at_source += network.stops[0].pile(:coral)
    halfway += network.stops[10].pile(:coral)
  }

  expect at_source > halfway
}

test "a hint means fewer parcels out, and fewer crossings for each delivery" {
  var blind = grid(5), hinted = grid(5)
  hinted.hint = 20
  (blind_crossings, hinted_crossings) = (run(edit blind, 60), run(edit hinted, 60))
  expect hinted.count_out(:coral) * 2 < blind.count_out(:coral)
  expect hinted_crossings / hinted.delivered[0] < 10 and blind_crossings / blind.delivered[0] > 20
}

test "a source makes its supply each minute, on average" {
  supply: Supply = each(0, 60, 300, 600)
  var made = 0, rng = random.new(1)
  for _ in 0..4000 {
    var network = linked_pair()
    network.set_role(0, :source(:aqua))
    for _ in 0..90 { _ = tick(edit network, supply, edit rng) }
    made += network.made[Int(Color.aqua)]
  }

  // That was 100 minutes in all.
  expect supply * 95 <= made <= supply * 105
}

test "a source that's cut off fills up, and turns the rest away" {
  var network = grid(2)
  while not network.links.is_empty() { network.cut(0) }
  _ = run(edit network, 30)
  expect network.made[0] == 55 and network.stops[0].pile(:coral) == 55
  expect 40 < network.turned_away[0] < 90 and network.turned_away[1..] == [0, 0, 0]
}

test "when two links want one parcel, the steeper gets it" (seed: u8) {
  // Stop 1 is on the short way to the sink, and with its link to stop 3 cut, stop 2 is a dead end.
  var network = grid(2), rng = random.new(seed)
  network.cut(2)
  network.hint = 5
  network.set_role(0, :plain)
  network.make(0, :coral)
  [:left(link, parcel)] = tick(edit network, 240, edit rng) else panic("one parcel should leave")
  expect link.target(parcel) == 1
}

test "the steeper link gets a parcel, even if the other only turns to it during the tick" (
  seed: u8,
) {
  // Stop 0 has a gold parcel and two coral ones. Stop 1 is a gold sink, and 2 to 4 are dead ends.
  var network = Network(), rng = random.new(seed)
  for k in 0..5 { _ = network.add_stop(vec2(F32(k), 0)) }
  for other in 1..5 { network.connect(0, other) }
  network.set_role(1, :sink(:gold))
  network.hint = 5
  for color in [Color.gold, :coral, :coral] { network.make(0, color) }
  network.make(1, :coral)

  // The dead ends all want coral, by 2 parcels. Once it's gone, the third wants the gold by half a
  // parcel, but the way to the sink wants it by one and a half.
  _ = tick(edit network, 0, edit rng)
  expect network.links[0].parcel?.color == :gold
}

test "a parcel crosses in 24 ticks, or in 21 to 27 if it's being carried straight back" {
  var network = linked_pair(first: [:gold]), rng = random.new(1), times = List<Int>(), since = -1
  while times.size < 200 {
    since += 1
    if tick(edit network, 0, edit rng).any(event => event is :landed(_, _)) {
      times.push(replace(edit since, 0))
    }
  }

  expect times[0] == 24 and Set.of(times.sorted()) == Set.of([21, 22, 23, 24, 25, 26, 27])
}

test "in the Meadow's first minute, only a parcel that's carried straight back is off its 24 ticks" {
  var network = Scene.meadow.build(false), rng = random.new(1), onward = 0, back = 0
  for _ in 0..3600 {
    var landings = Set<(StopId, StopId, Color)>()
    for event in tick(edit network, 360, edit rng) {
      if event is :landed(link, parcel) {
        landings.add((link.origin(parcel), link.target(parcel), parcel.color))
      }

      :left(link, parcel) = event else continue
      if landings.has((link.target(parcel), link.origin(parcel), parcel.color)) {
        expect 21 <= parcel.ticks <= 27
        back += 1
      } else {
        expect parcel.ticks == 24
        onward += 1
      }
    }
  }

  expect onward > 1000 and back > 1000
}

// Runs with the sources off until these colors have no parcel out, and returns false if time is up.
fn empties(edit network: Network, colors: [Color], minutes: Int, edit rng: Rng) -> Bool {
  for _ in 0..minutes * 60 {
    if colors.all(color => network.count_out(color) == 0) { return true }
    for _ in 0..ticks_per_second { _ = tick(edit network, 0, edit rng) }
  }

  false
}

test "two parcels that set out from each other's sinks get past one another" {
  var network = linked_pair(first: [:coral]), rng = random.new(1)
  network.connect(1, network.add_stop(vec2(30, 0)))
  network.set_role(0, :sink(:gold))
  network.set_role(2, :sink(:coral))
  network.hint = each(0, 1, 5)

  // Each will land in the middle while the link ahead of it is busy with the other.
  for _ in 0..12 { _ = tick(edit network, 0, edit rng) }
  network.make(2, :gold)
  expect empties(edit network, Color.all, 30, edit rng)
}

test "with a gentle hint, a web delivers all its parcels once the sources stop" {
  set_time_limit(120s)

  scene = each(Scene.bridges, :ring)
  var network = scene.build(false), rng = random.new(1)
  network.hint = each(1, 5)
  for _ in 0..120 * ticks_per_second { _ = tick(edit network, scene.supply, edit rng) }
  expect empties(edit network, Color.all, 30, edit rng)
}

type WebSize = Int where 2 <= it <= 8

// Each stop is linked to an earlier one, so the web is in one piece, and a few links close loops.
fn random_web(size: WebSize, edit rng: Rng) -> Network {
  var network = linked_pair()
  for k in 2..size { network.connect(rng.below(k), network.add_stop(vec2(0, 0))) }
  for _ in 0..rng.below(3) { network.connect(rng.below(size), rng.below(size)) }
  network
}

// Colors that have no sink stay to get in the way, and so do the hints of those with no parcels.
test "on any web, with any hint, every parcel that can reach a sink is delivered" (
  seed: u32,
  size: WebSize,
  hint: Hint,
) {
  set_time_limit(120s)

  var rng = random.new(seed), network = random_web(size, edit rng)
  network.hint = hint
  for color in Color.all { network.set_role(rng.below(size), :sink(color)) }
  for _ in 0..rng.below(4 * size) {
    network.make(rng.below(size), Color.all[rng.below(color_count)])
    for _ in 0..rng.below(12) { _ = tick(edit network, 0, edit rng) }
  }

  wanted = Color.all.filter(color => network.hops_to_sink(0, color) is not none)
  expect empties(edit network, wanted, 120, edit rng)
}

// How often each color sets out in the first tick, in 4,000 fresh tries.
fn departures(start: Network) -> Counts {
  var counts = no_counts, rng = random.new(1)
  for _ in 0..4000 {
    var network = copy start
    for event in tick(edit network, 0, edit rng) {
      if event is :left(_, parcel) { counts[Int(parcel.color)] += 1 }
    }
  }

  counts
}

test "two colors that tie each leave first half the time, from the same end or opposite ones" {
  for k, one in Color.all {
    for other in Color.all[..k] {
      for start in [linked_pair(first: [one, other]), linked_pair(first: [one], second: [other])] {
        counts = departures(start)
        expect 1850 <= counts[Int(one)] <= 2150 and 1850 <= counts[Int(other)] <= 2150
      }
    }
  }
}

test "three or four colors that tie share the link evenly" {
  expect departures(linked_pair(first: [:gold, :aqua, :violet]))[1..]
    .all(count => 1200 <= count <= 1470)
  expect departures(linked_pair(first: Color.all)).all(count => 875 <= count <= 1125)
}

test "luck never favors a smaller difference, or an empty pile" {
  expect departures(linked_pair(first: [:violet, :violet, :coral])) == [0, 0, 0, 4000]

  var hinted = linked_pair(first: [:gold])
  hinted.set_role(1, :sink(:coral))
  hinted.hint = 10
  expect departures(hinted) == [0, 4000, 0, 0]
}

type Pile = Int where 0 <= it <= 2

// Two links share stop 0, so what one takes changes the other's choice.
test "colors whose piles are alike leave equally often, whatever else waits" (
  alike: [Pile; 3],
  rest: [[Pile; 3]; color_count],
  one: Color,
  other: Color,
) {
  var network = linked_pair()
  network.connect(network.add_stop(vec2(0, 15)), 0)
  for color in Color.all {
    for id, pile in if color == one or color == other { alike } else { rest[Int(color)] } {
      for _ in 0..pile { network.make(id, color) }
    }
  }

  // Luck alone leaves a gap whose standard deviation is 90 at most.
  counts = departures(network)
  expect (counts[Int(one)] - counts[Int(other)]).abs() < 450
}

test "coral and aqua deliver about as much as each other over crowded bridges" {
  set_time_limit(120s)

  var delivered = no_counts
  for seed in 1..=5 {
    var network = Scene.bridges.build(false), rng = random.new(seed)
    for _ in 0..20 * 60 * ticks_per_second { _ = tick(edit network, 600, edit rng) }
    for k, count in network.delivered { delivered[k] += count }
  }

  (coral, aqua) = (delivered[Int(Color.coral)], delivered[Int(Color.aqua)])
  expect max(coral, aqua) * 100 <= min(coral, aqua) * 108
}

type Edit =
  | add
  | connect(u8, u8)
  | cut(u8)
  | remove(u8, u8)
  | set_role(u8, Role)
  | pour(u8, Color)
  | set_hint(Hint)

// The plain distances below are slow, so a run is kept short.
type Edits = List<Edit> where it.size <= 24

fn apply(edit network: Network, change: Edit) {
  ids = network.stops.keys()
  match change {
    :add => _ = network.add_stop(vec2(0, 0))
    :connect(a, b) => network.connect(pick(ids, a), pick(ids, b))
    :cut(k) => if not network.links.is_empty() { network.cut(k % network.links.size) }
    :remove(a, b) => if pick(ids, a) != pick(ids, b) {
      network.remove_stop(pick(ids, a), pick(ids, b))
    }
    :set_role(a, role) => network.set_role(pick(ids, a), role)
    :pour(a, color) => for _ in 0..5 { network.make(pick(ids, a), color) }
    :set_hint(hint) => network.hint = hint
  }
}

fn pick(ids: [StopId], number: u8) -> StopId { ids[number % ids.size] }

// A slow way to find a distance: widen a circle around the stop until it holds a sink.
fn plain_distance(network: Network, from: StopId, color: Color) -> Size? {
  var circle: List<StopId> = [from]
  for hops in 0..network.stops.size {
    if circle.any(id => network.stops[id].role == :sink(color)) { return hops }
    circle = network.stops.keys().filter(
      id => circle.any(near => near == id or network.links.any(link => link.joins(near, id)))
    )
  }

  none
}

test "after any edits, the hint goes by the true distances" (changes: Edits) {
  var network = grid(3)
  for change in changes { apply(edit network, change) }
  for id, _ in network.stops {
    for color in Color.all {
      expect network.hops_to_sink(id, color) == plain_distance(network, id, color)
      expect network.end(id).hops[Int(color)] == (plain_distance(network, id, color) else 0)
    }
  }
}

test "every free link gets its turn, and sinks are empty, whatever is edited" (
  changes: List<Edit>,
) {
  var network = grid(3), rng = random.new(1)
  for change in changes {
    apply(edit network, change)
    for _ in 0..10 {
      before = copy network
      events = tick(edit network, 240, edit rng)
      for index, link in before.links {
        if link.parcel is not none or events.any(event => disturbs(event, link)) { continue }
        best = slope.steepest(before.end(link.a), before.end(link.b), before.hint, 0)
        expect (network.links[index].parcel is not none) == (best?.has_parcel == true)
      }

      for _, stop in network.stops {
        if stop.role is :sink(color) { expect stop.pile(color) == 0 }
      }
    }
  }
}

// The followed parcel, the currents and the ripples know nothing but what the events tell them.
test "a tick's events tell of every change to a pile or a link, in order" (
  changes: Edits,
  seed: u8,
) {
  var network = grid(3), rng = random.new(seed)
  for change in changes {
    apply(edit network, change)
    for _ in 0..13 {
      var stops = copy network.stops
      var riding = Map.of(network.links, link => ((link.a, link.b), link.parcel?.color))
      for event in tick(edit network, 600, edit rng) {
        match event {
          :made(at, color, number) => {
            stops[at].queues[Int(color)].push(Trip { number, began: network.now })
          }
          :turned_away(_, _) => {}
          :delivered(at, color, count) => stops[at].queues[Int(color)].remove_range(0, count)
          :left(link, parcel) => {
            expect stops[link.origin(parcel)].queues[Int(parcel.color)].remove(0) == parcel.trip
            expect replace(edit riding[(link.a, link.b)], parcel.color) is none
          }
          :landed(link, parcel) => {
            onward = Trip { ..parcel.trip, links: parcel.trip.links + 1 }
            stops[link.target(parcel)].queues[Int(parcel.color)].push(onward)
            expect riding[(link.a, link.b)].take() == parcel.color
          }
        }
      }

      expect stops == network.stops
      expect network.links.all(link => riding[(link.a, link.b)] == link.parcel?.color)
    }
  }
}

test "links that are equally steep get a parcel equally often, whichever was drawn first" {
  var star = linked_pair(first: [:gold]), counts = [0, 0, 0], rng = random.new(1)
  star.connect(star.add_stop(vec2(0, 15)), 0)
  star.connect(0, star.add_stop(vec2(-15, 0)))
  for _ in 0..3000 {
    var network = copy star
    _ = tick(edit network, 0, edit rng)
    for k, link in network.links { counts[k] += Int(link.parcel is not none) }
  }

  expect counts.all(count => 880 <= count <= 1120)
}

// Whether anything but the link itself changed a pile at one of its ends.
fn disturbs(event: Event, link: Link) -> Bool {
  match event {
    :made(at, _, _) | :delivered(at, _, _) => link.touches(at)
    :turned_away(_, _) => false
    :landed(other, parcel) => link.touches(other.target(parcel))
    :left(other, parcel) => not link.joins(other.a, other.b) and link.touches(other.origin(parcel))
  }
}
