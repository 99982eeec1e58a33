// A web without its parcels, and the way back to one that a network had earlier.
import shading { Vec2 }
import ./colors { Color }
import ./editing
import ./network { Network, is_part_of, same_figures }
import ./parts { Role, StopId, no_queues }

pub data Site { at: Vec2, role: Role }

// Two outlines are equal in whatever order their stops and links were made.
pub type Outline {
  pub readonly stops: Map<StopId, Site>,
  pub readonly links: Set<(StopId, StopId)>,
}
  claim every ends in @links { ends.0 != ends.1 }

// The network has just these stops, in these places and with these roles, and just these links.
pub spec fn Outline.describes(self, network: Network) -> Bool {
  @has_stops_of(network)
    and @has_links_of(network)
    and (every id, _ in @stops { network.stops.has(id) })
    and every ends in @links { network.are_linked(ends.0, ends.1) }
}

spec fn Outline.has_stops_of(self, network: Network) -> Bool {
  every id, stop in network.stops {
    @stops.has(id) and is_same_place(@stops[id].at, stop.at) and @stops[id].role == stop.role
  }
}

spec fn is_same_place(one: Vec2, other: Vec2) -> Bool { one == other or identical(one, other) }

spec fn Outline.has_links_of(self, network: Network) -> Bool {
  every link in network.links { @links.has((link.a, link.b)) }
}

pub fn Outline.of(network: Network) -> Outline {
  claim result.describes(network)

  var stops = Map<StopId, Site>()
  for id, stop in network.stops { stops[id] = Site { at: stop.at, role: stop.role } }
  Outline { stops, links: Set.of(network.links.map(link => (link.a, link.b))) }
}

// Parcels are out, and no stop would be left to hold them.
pub data NoStopLeft {}

// Gives the network this outline again. Returns how many parcels had to jump to the nearest stop,
// because no links led from theirs to one that stays.
pub fn Outline.restore(self, edit network: Network) -> ignorable Size {
  spec before = old network

  // A stop never moves, and its id is never given to another.
  require network.stops.all((id, stop) => not @stops.has(id) or @stops[id].at == stop.at)

  // It's done whole or not at all, and is only refused to save parcels.
  claim if fails { identical(network, before) } else { @describes(network) }
  claim fails
    == ((every id, _ in before.stops { not @stops.has(id) })
      and any color: Color { before.made[Int(color)] > before.delivered[Int(color)] })
  claim same_figures(network, before)

  // What comes back is empty.
  claim every id, stop in network.stops { before.stops.has(id) or stop.queues == [[], [], [], []] }
  claim every link in network.links { link.parcel is none or before.links.has(link) }

  if not network.stops.any((id, _) => @stops.has(id)) {
    if Color.all.any(color => network.count_out(color) > 0) { fail NoStopLeft {} }
    network.clear()
  }

  // The stops go first, while their parcels still have links to leave by.
  jumped = @remove_other_stops(edit network)
  @cut_other_links(edit network)
  @put_back_stops(edit network)
  @put_back_links(edit network)
  jumped
}

// The farthest goes first, so that no removal cuts off a stop that has yet to go.
fn Outline.remove_other_stops(self, edit network: Network) -> Size {
  claim is_part_of(network, old network) and every id, _ in network.stops { @stops.has(id) }

  depths = @depths(network)
  others = network.stops.keys().filter(id => not @stops.has(id))
  var jumped: Size = 0
  order = others.sorted_by(id => -depths[id])
  for at, id in order {
    invariant is_part_of(network, old network)
    invariant every left, _ in network.stops { @stops.has(left) or order[at..].has(left) }

    jumped += editing.remove_stop(edit network, id)
  }

  jumped
}

// How many links lie between each of the network's stops and one that stays. Where the links run
// out, the count goes on across the narrowest gap.
fn Outline.depths(self, network: Network) -> Map<StopId, Int> {
  var found = Map<StopId, Int>(), depth = 0
  var ring = network.stops.keys().filter(id => @stops.has(id))
  loop {
    for id in ring { found[id] = depth }
    depth += 1
    ring = network.links
      .filter(link => found.has(link.a) != found.has(link.b))
      .map(link => if found.has(link.a) { link.b } else { link.a })
    if ring.is_empty() {
      ring.push(nearest_other(network, found.keys()) else return found)
    }
  }
}

// The stop that's nearest to any of these, and isn't one of them.
fn nearest_other(network: Network, ids: [StopId]) -> StopId? {
  others = network.stops.keys().filter(id => not ids.has(id))
  pairs = others.flat_map(other => ids.map(id => (other, id)))
  (try pairs.min_by(((other, id)) => (network.stops[other].at - network.stops[id].at).length())).0
}

fn Outline.cut_other_links(self, edit network: Network) {
  claim is_part_of(network, old network) and @has_links_of(network)

  while network.links.find_where(link => not @links.has((link.a, link.b))) is some(index) {
    invariant is_part_of(network, old network)

    network.cut(index)
  }
}

fn Outline.put_back_stops(self, edit network: Network) {
  proved require every id, stop in network.stops {
    @stops.has(id) and is_same_place(@stops[id].at, stop.at)
  }

  claim @has_stops_of(network) and every id, _ in @stops { network.stops.has(id) }
  claim every id, stop in network.stops { (old network.stops).has(id) or stop.queues == no_queues }
  claim same_figures(network, old network) and network.links == old network.links

  for id, site in @stops {
    invariant same_figures(network, old network) and network.links == old network.links
    invariant every other, stop in network.stops {
      @stops.has(other)
        and is_same_place(@stops[other].at, stop.at)
        and ((old network.stops).has(other) or stop.queues == no_queues)
    }

    invariant every other, done in @stops {
      _rest.has(other) or (network.stops.has(other) and network.stops[other].role == done.role)
    }

    if not network.stops.has(id) { network.put_back_stop(id, site.at) }
    if network.stops[id].role != site.role { network.set_role(id, site.role) }
  }
}

fn Outline.put_back_links(self, edit network: Network) {
  proved require @has_links_of(network)
  claim @has_links_of(network) and every ends in @links { network.are_linked(ends.0, ends.1) }
  claim every link in network.links { link.parcel is none or (old network.links).has(link) }
  claim same_figures(network, old network) and identical(network.stops, old network.stops)

  for (a, b) in @links {
    invariant @has_links_of(network)
    invariant every ends in @links { _rest.has(ends) or network.are_linked(ends.0, ends.1) }
    invariant every link in network.links { link.parcel is none or (old network.links).has(link) }
    invariant same_figures(network, old network) and identical(network.stops, old network.stops)

    network.connect(a, b)
  }
}
