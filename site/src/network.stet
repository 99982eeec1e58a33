// The stops, the links and every parcel. Other modules can only change a Network through these
// methods, so the rules here hold whatever the clock or the pointer asks for.
import shading { Vec2 }
import ./colors { Color, Counts, no_counts }
import ./distance { Distances, is_within }
import ./parts { CrossingTicks, Link, Parcel, Role, Stop, StopId, Trip, crossing_ticks, no_queues }
import ./slope { End, Hint, Luck, is_steepest }

// `now` is how many ticks there have been. `trip_ticks` and `trip_links` add up the trips of all
// the parcels that have been delivered.
pub type Network {
  pub readonly stops: Map<StopId, Stop> = Map(),
  pub readonly links: List<Link> = [],
  pub readonly made: Counts = no_counts,
  pub readonly delivered: Counts = no_counts,
  pub readonly turned_away: Counts = no_counts,
  pub readonly trip_ticks: Counts = no_counts,
  pub readonly trip_links: Counts = no_counts,
  pub readonly now: Size = 0,
  pub hint: Hint = 0,
  distances: Distances = Map(),
  next_id: StopId = 0,
}
  // For every color, those made equal those delivered plus those still out.
  claim every color: Color {
    @made[Int(color)] == @delivered[Int(color)] + still_out(@stops, @links, color)
  }
  claim every link in @links {
    link.a != link.b and @stops.has(link.a) and @stops.has(link.b)
  }
  claim every id, _ in @stops { id < @next_id }
  claim every later in 0..@links.size {
    every earlier in 0..later { not @links[earlier].joins(@links[later].a, @links[later].b) }
  }
  // No edit leaves the hint going by an old web.
  claim distance.are_true(@distances, @stops, @links)
  // Every parcel has been out for at least 21 ticks for each link that it has crossed.
  claim every _, stop in @stops {
    every color: Color {
      every trip in stop.queue(color) { trip.began + 21 * trip.links <= @now }
    }
  }
  claim every link in @links { is_on_time(link, @now) }
  // Only the methods that are named can make, deliver or move a parcel, whatever is added later.
  claim every method except [make] { @made == old @made }
  claim every method except [deliver] {
    @delivered == old @delivered
      and @trip_ticks == old @trip_ticks
      and @trip_links == old @trip_links
  }
  claim every method except [turn_away] { @turned_away == old @turned_away }
  claim every method except [begin_tick] { @now == old @now }
  claim every method except [make, serve, advance, deliver, cut, remove_stop, clear] {
    @links.starts_with(old @links)
      and every id, stop in old @stops { @stops.has(id) and @stops[id].queues == stop.queues }
  }

spec fn still_out(stops: Map<StopId, Stop>, links: [Link], color: Color) -> Int {
  stops.values().sum(stop => stop.pile(color)) + links.count(link => link.carries(color))
}

// The link's parcel has got no further than it could have by this tick.
pub spec fn is_on_time(link: Link, tick: Int) -> Bool {
  if link.parcel is some(parcel) {
    parcel.trip.began + 21 * parcel.trip.links + parcel.progress <= tick
  }
}

// The queue of this color at this stop is now `queue`, and every other is as it was.
spec fn one_queue_is(
  now: Network,
  before: Network,
  at: StopId,
  color: Color,
  queue: [Trip],
) -> Bool {
  every id, stop in before.stops {
    now.stops.has(id) and every other: Color {
      now.stops[id].queue(other)
        == if id == at and other == color { queue } else { stop.queue(other) }
    }
  }
}

// This parcel has joined the back of its queue at this stop, and every other queue is as it was.
spec fn has_joined(now: Network, before: Network, at: StopId, color: Color, trip: Trip) -> Bool {
  before.stops.has(at)
    and one_queue_is(now, before, at, color, before.stops[at].queue(color) + [trip])
}

// The same stops are in the same places, with the same roles, and the hint is as it was.
pub spec fn same_stops(now: Network, before: Network) -> Bool {
  now.hint == before.hint
    and now.stops.keys() == before.stops.keys()
    and every id, stop in before.stops {
      now.stops.has(id) and identical(now.stops[id].at, stop.at) and now.stops[id].role == stop.role
    }
}

// The ledger, the totals, the clock and the hint are as they were.
pub spec fn same_figures(now: Network, before: Network) -> Bool {
  now.made == before.made
    and now.delivered == before.delivered
    and now.turned_away == before.turned_away
    and now.trip_ticks == before.trip_ticks
    and now.trip_links == before.trip_links
    and now.now == before.now
    and now.hint == before.hint
}

// Stops and links may have gone, but none has been added or moved, and no figure has changed.
pub spec fn is_part_of(now: Network, before: Network) -> Bool {
  same_figures(now, before)
    and (every link in now.links { before.links.has(link) })
    and every id, stop in now.stops {
      before.stops.has(id) and identical(stop.at, before.stops[id].at)
    }
}

// This link now holds `parcel`. It joins the same stops, and every other link is as it was.
spec fn one_link_changed(now: Network, before: Network, index: Int, parcel: Parcel?) -> Bool {
  now.links.size == before.links.size and every k, link in before.links {
    now.links[k] == if k == index { Link { ..link, parcel } } else { link }
  }
}

pub fn Network.new() -> Network { Network {} }

// This counts the parcels where they are, and doesn't go by the ledger.
pub fn Network.count_out(self, color: Color) -> Int {
  claim @made[Int(color)] == @delivered[Int(color)] + result

  @stops.map((_, stop) => stop.pile(color)).sum() + @links.count(link => link.carries(color))
}

pub fn Network.are_linked(self, a: StopId, b: StopId) -> Bool {
  @links.any(link => link.joins(a, b))
}

// It's none if no sink of that color can be reached.
pub fn Network.hops_to_sink(self, id: StopId, color: Color) -> Size? {
  claim every most: Size {
    is_within(@stops, @links, id, color, most) == (result is some(hops) and hops <= most)
  } by {
    distance.is_shortest_way(@distances, @stops, @links, id, color, most)
  }

  @distances.get((id, color))
}

// All that a link can see of a stop. Stops that are cut off from a color's sinks all count as being
// at the same distance, so the hint leaves them level.
pub fn Network.end(self, id: StopId) -> End {
  require @stops.has(id)
  claim result.piles == @stops[id].piles()
  claim every color: Color { result.hops[Int(color)] == (@hops_to_sink(id, color) else 0) }

  var hops = no_counts
  for color in Color.all { hops[Int(color)] = @hops_to_sink(id, color) else 0 }
  End { piles: @stops[id].piles(), hops }
}

// Linked stops' distances differ by one at most, so `slope.hint_never_jams` holds of every link.
pub proof fn no_link_jams(network: Network, index: Size, luck: Luck, waiting: Color) {
  require index < network.links.size

  spec a = network.end(network.links[index].a)
  spec b = network.end(network.links[index].b)

  require could_step(waiting, a, b) or could_step(waiting, b, a)

  claim slope.steepest(a, b, network.hint, luck) is some(best) and best.has_parcel

  if could_step(waiting, a, b) {
    slope.hint_never_jams(a, b, network.hint, luck, waiting)
  } else {
    slope.hint_never_jams(b, a, network.hint, luck, waiting)
  }
}

// A parcel could step onto a smaller pile that's nearer its sink.
spec fn could_step(color: Color, from: End, to: End) -> Bool {
  from.pile(color) > to.pile(color) and from.hops[Int(color)] > to.hops[Int(color)]
}

// ## Parcels

pub fn Network.begin_tick(edit self) {
  claim identical(self, Network { ..old self, now: old @now + 1 })

  @now += 1
}

pub fn Network.make(edit self, id: StopId, color: Color) {
  require @stops.has(id)
  claim every other: Color {
    @made[Int(other)] == (old @made)[Int(other)] + Int(other == color)
  }

  claim has_joined(self, old self, id, color, Trip {
    number: (old @made)[Int(color)],
    began: @now,
    links: 0,
  })

  claim same_stops(self, old self) and @links == old @links

  @stops[id].queues[Int(color)].push(Trip { number: @made[Int(color)], began: @now })
  @made[Int(color)] += 1
}

// Counts a parcel that a source had no room to make.
pub fn Network.turn_away(edit self, color: Color) {
  claim identical(self, Network { ..old self, turned_away: @turned_away })
  claim every other: Color {
    @turned_away[Int(other)] == (old @turned_away)[Int(other)] + Int(other == color)
  }

  @turned_away[Int(color)] += 1
}

// A link that's free picks up the first parcel of the steepest color, from the higher end.
pub fn Network.serve(edit self, index: Size, luck: Luck, ticks: CrossingTicks = crossing_ticks) {
  require index < @links.size and @links[index].parcel is none
  spec link = old @links[index]
  claim same_stops(self, old self)
  claim every id, _ in old @stops { @end(id).hops == (old self).end(id).hops }

  // It carries just what `steepest` chose for this throw, from the start of the link.
  spec choice = slope.steepest((old self).end(link.a), (old self).end(link.b), old @hint, luck)
  claim if choice is some(best) and best.has_parcel {
    trip = (old @stops)[if best.is_forward { link.a } else { link.b }].queue(best.color)[0]
    parcel = Parcel { color: best.color, is_forward: best.is_forward, trip, ticks, progress: 0 }
    one_link_changed(self, old self, index, parcel)
  } else {
    identical(self, old self)
  }

  // First in, first out.
  claim if @links[index].parcel is some(parcel) {
    queue = (old @stops)[link.origin(parcel)].queue(parcel.color)
    queue.first() == parcel.trip
      and one_queue_is(self, old self, link.origin(parcel), parcel.color, queue[1..])
  }

  claim if @links[index].parcel is some(parcel) {
    (high, low) = (link.origin(parcel), link.target(parcel))
    is_steepest(parcel.color, (old self).end(high), (old self).end(low), @hint)
  } else {
    identical(self, old self) and every color: Color {
      (a, b) = (@end(link.a), @end(link.b))
      not (is_steepest(color, a, b, @hint) and a.pile(color) > 0)
        and not (is_steepest(color, b, a, @hint) and b.pile(color) > 0)
    }
  }

  chosen = slope.steepest(@end(@links[index].a), @end(@links[index].b), @hint, luck) else return
  if not chosen.has_parcel { return }
  from = if chosen.is_forward { @links[index].a } else { @links[index].b }
  trip = @stops[from].queues[Int(chosen.color)].remove(0)
  @links[index].parcel = Parcel { color: chosen.color, is_forward: chosen.is_forward, trip, ticks }
}

// Moves a link's parcel on by a tick. If that brings it to the far pile, it's returned.
pub fn Network.advance(edit self, index: Size) -> Parcel? {
  require index < @links.size

  // A parcel can't get ahead of the clock.
  proved require is_on_time(@links[index], @now - 1)

  spec link = old @links[index]
  claim same_stops(self, old self)

  // A parcel sets out at 0, and lands at its last tick. Till then it keeps its color and its way.
  claim (result is not none)
    == (link.parcel is some(parcel) and parcel.progress + 1 == parcel.ticks)
  claim if link.parcel is some(parcel) and result is none {
    one_link_changed(self, old self, index, Parcel { ..parcel, progress: parcel.progress + 1 })
  } else {
    one_link_changed(self, old self, index, none)
  }

  claim if result is some(parcel) {
    counted = Trip { ..parcel.trip, links: parcel.trip.links + 1 }
    link.parcel == parcel and has_joined(self, old self, link.target(parcel), parcel.color, counted)
  } else {
    identical(@stops, old @stops)
  }

  parcel = try @links[index].parcel
  if parcel.progress + 1 < parcel.ticks {
    @links[index].parcel = Parcel { ..parcel, progress: parcel.progress + 1 }
    return none
  }

  onward = Trip { ..parcel.trip, links: parcel.trip.links + 1 }
  @stops[@links[index].target(parcel)].queues[Int(parcel.color)].push(onward)
  @links[index].parcel = none
  parcel
}

// A sink takes the whole pile of its own color, and this returns how many that was. It's the only
// way out of the network.
pub fn Network.deliver(edit self, id: StopId) -> Size {
  require @stops.has(id)
  spec stop = old @stops[id]
  claim same_stops(self, old self) and @links == old @links
  claim every color: Color {
    taken = if stop.role == :sink(color) { stop.pile(color) } else { 0 }
    @delivered[Int(color)] == (old @delivered)[Int(color)] + taken
  }

  claim if stop.role is :sink(color) {
    result == stop.pile(color) and one_queue_is(self, old self, id, color, [])
  } else {
    result == 0 and identical(self, old self)
  }

  // Each parcel that's taken counts in one trip, of at least 21 ticks a link, and no other does.
  claim every color: Color {
    taken = if stop.role == :sink(color) { stop.queue(color) } else { [] }
    @trip_ticks[Int(color)] == (old @trip_ticks)[Int(color)] + taken.sum(trip => @now - trip.began)
      and @trip_links[Int(color)] == (old @trip_links)[Int(color)] + taken.sum(trip => trip.links)
      and every trip in taken { @now - trip.began >= 21 * trip.links }
  }

  :sink(color) = @stops[id].role else return 0
  trips = replace(edit @stops[id].queues[Int(color)], [])
  @delivered[Int(color)] += trips.size
  @trip_ticks[Int(color)] += trips.sum(trip => @now - trip.began)
  @trip_links[Int(color)] += trips.sum(trip => trip.links)
  trips.size
}

// ## Building

pub fn Network.add_stop(edit self, at: Vec2) -> StopId {
  claim @stops.keys() == (old @stops).keys() + [result] and @links == old @links
  claim @stops.has(result)
    and identical(@stops[result], Stop { at, role: :plain, queues: [[], [], [], []] })
  claim every id, stop in old @stops { identical(@stops[id], stop) }

  @stops[@next_id] = Stop { at }
  @next_id += 1
  @next_id - 1
}

// A stop that was removed comes back with its old id, and is plain and empty.
pub fn Network.put_back_stop(edit self, id: StopId, at: Vec2) {
  require not @stops.has(id) and id < @next_id
  claim @stops.keys() == (old @stops).keys() + [id] and @links == old @links
  claim @stops.has(id)
    and identical(@stops[id], Stop { at, role: :plain, queues: [[], [], [], []] })
  claim every other, stop in old @stops { identical(@stops[other], stop) }

  @stops[id] = Stop { at }
}

pub fn Network.set_role(edit self, id: StopId, role: Role) {
  require @stops.has(id)
  claim @stops.keys() == (old @stops).keys() and @links == old @links
  claim every other, stop in old @stops {
    identical(@stops[other], if other == id { Stop { ..stop, role } } else { stop })
  }

  @stops[id].role = role
  @distances = distance.measure(@stops, @links)
}

// Returns false if the two are the same stop, or are linked already.
pub fn Network.connect(edit self, a: StopId, b: StopId) -> ignorable Bool {
  require @stops.has(a) and @stops.has(b)
  claim result == (a != b and every link in old @links { not link.joins(a, b) })
  claim @links == if result { old @links + [Link { a, b, parcel: none }] } else { old @links }
  claim identical(@stops, old @stops)

  if a == b or @are_linked(a, b) { return false }
  @links.push(Link { a, b })
  @distances = distance.measure(@stops, @links)
  true
}

// A parcel that's on the link joins the back of the pile that it came from.
pub fn Network.cut(edit self, index: Size) {
  require index < @links.size
  spec link = old @links[index]
  claim same_stops(self, old self) and @links == (old @links).without(index)
  claim if link.parcel is some(parcel) {
    has_joined(self, old self, link.origin(parcel), parcel.color, parcel.trip)
  } else {
    identical(@stops, old @stops)
  }

  gone = @links.remove(index)
  if gone.parcel is some(parcel) {
    @stops[gone.origin(parcel)].queues[Int(parcel.color)].push(parcel.trip)
  }

  @distances = distance.measure(@stops, @links)
}

// What the queue at `at` would be if every link of the stop `gone` were cut. Parcels fall back in
// the order of their links.
spec fn queue_after_cuts(network: Network, gone: StopId, at: StopId, color: Color) -> [Trip] {
  require network.stops.has(at)

  network.stops[at].queue(color) + fall_back(network.links, gone, at, color)
}

spec fn fall_back(links: [Link], gone: StopId, at: StopId, color: Color) -> [Trip] {
  claim if every link in links { not (link.touches(gone) and link.touches(at)) } {
    result.is_empty()
  }

  first = links.first() else return []
  falls_back(first, gone, at, color) + fall_back(links[1..], gone, at, color)
}

spec fn falls_back(link: Link, gone: StopId, at: StopId, color: Color) -> [Trip] {
  parcel = link.parcel else return []
  if link.touches(gone) and parcel.color == color and link.origin(parcel) == at {
    [parcel.trip]
  } else {
    []
  }
}

proof fn first_cut_falls_first(links: [Link], index: Size, gone: StopId, at: StopId, color: Color) {
  require index < links.size and every k in 0..index { not links[k].touches(gone) }
  claim fall_back(links, gone, at, color)
    == falls_back(links[index], gone, at, color) + fall_back(links.without(index), gone, at, color)

  if index > 0 {
    first_cut_falls_first(links[1..], index - 1, gone, at, color)
  }
}

// Parcels can't vanish with their stop, so its piles join the back of `heir`'s.
pub fn Network.remove_stop(edit self, id: StopId, heir: StopId) {
  require @stops.has(id) and @stops.has(heir) and id != heir

  // Parcels only get about by links, unless their stop has none.
  proved require @are_linked(id, heir) or every link in @links { not link.touches(id) }

  claim @links == (old @links).filter(link => not link.touches(id))
  claim every other: StopId {
    @stops.has(other) == (other != id and (old @stops).has(other))
  }

  claim every other, stop in @stops {
    identical(stop.at, (old @stops)[other].at) and stop.role == (old @stops)[other].role
  }

  // Every parcel keeps its trip and its order.
  claim every other, stop in @stops {
    (old @stops).has(other) and every color: Color {
      handed_on = if other == heir { queue_after_cuts(old self, id, id, color) } else { [] }
      stop.queue(color) == queue_after_cuts(old self, id, other, color) + handed_on
    }
  }

  cut_links_of(edit self, id)
  gone = @stops.swap_remove(id) else panic("the stop was there")
  @stops[heir].queues = parts.one_behind_other(@stops[heir].queues, gone.queues)
  @distances = distance.measure(@stops, @links)
}

// The first half of `remove_stop`, which stands apart because its loop needs most of the proof.
fn cut_links_of(edit network: Network, id: StopId) {
  spec before = old network
  claim same_stops(network, before) and same_figures(network, before)
  claim network.links == before.links.filter(link => not link.touches(id))
  claim every other, stop in network.stops {
    before.stops.has(other) and every color: Color {
      stop.queue(color) == queue_after_cuts(before, id, other, color)
    }
  }

  while network.links.find_where(link => link.touches(id)) is some(index) {
    invariant same_stops(network, before) and same_figures(network, before)
    invariant network.links.filter(link => not link.touches(id))
      == before.links.filter(link => not link.touches(id))
    invariant every other, _ in before.stops {
      every color: Color {
        queue_after_cuts(network, id, other, color) == queue_after_cuts(before, id, other, color)
      }
    }

    spec links = network.links
    prove every other, _ in before.stops {
      every color: Color {
        fall_back(links, id, other, color)
          == falls_back(links[index], id, other, color)
            + fall_back(links.without(index), id, other, color)
      }
    } by {
      first_cut_falls_first(links, index, id, other, color)
    }

    network.cut(index)
  }
}

// Removes every stop and link. The ledger and the clock go on, so no parcel may be out.
pub fn Network.clear(edit self) {
  proved require every color: Color { @made[Int(color)] == @delivered[Int(color)] }
  claim @stops.is_empty() and @links.is_empty()

  (@stops, @links, @distances) = (Map(), [], Map())
}

// The same web before its first parcel was made, with a new ledger and a new clock.
pub fn Network.emptied(self) -> Network {
  claim result.made == [0, 0, 0, 0] and result.delivered == [0, 0, 0, 0]
  claim result.turned_away == [0, 0, 0, 0] and result.now == 0
  claim result.trip_ticks == [0, 0, 0, 0] and result.trip_links == [0, 0, 0, 0]
  claim same_stops(result, self)
    and result.links == @links.map(link => Link { ..link, parcel: none })

  var stops = Map<StopId, Stop>()
  for id, stop in @stops {
    invariant stops.keys() == @stops.keys()[..stops.size]
      and stops.size + _rest.size() == @stops.size
    invariant every other, done in @stops {
      if _rest.has(other) {
        not stops.has(other)
      } else {
        stops.has(other) and identical(stops[other], Stop { ..done, queues: no_queues })
      }
    }

    stops[id] = Stop { ..stop, queues: no_queues }
  }

  links = @links.map(link => Link { ..link, parcel: none })
  Network { stops, links, hint: @hint, distances: copy @distances, next_id: @next_id }
}
