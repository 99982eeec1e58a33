// A web without its parcels, and the way back to one that a network had earlier.
import shading { Vec2 }
import ./colors { Color }
import ./editing
import ./network { Network }
import ./parts { Role, StopId }

pub data Site { at: Vec2, role: Role }

// Two outlines are equal in whatever order their stops and links were made.
pub type Outline {
  pub readonly stops: Map<StopId, Site>,
  pub readonly links: Set<(StopId, StopId)>,
}

pub fn Outline.of(network: Network) -> Outline {
  var stops = Map<StopId, Site>()
  for id, stop in network.stops { stops[id] = Site { at: stop.at, role: stop.role } }
  Outline { stops, links: Set.of(network.links.map(link => (link.a, link.b))) }
}

// Parcels are out, and no stop would be left to hold them.
pub data NoStopLeft {}

// Gives the network this outline again. Returns how many parcels had to jump to the nearest stop,
// because no links led from theirs to one that stays.
pub fn Outline.restore(self, edit network: Network) -> ignorable Size {
  if not network.stops.any((id, _) => @stops.has(id)) {
    if Color.all.any(color => network.count_out(color) > 0) { fail NoStopLeft {} }
    network.clear()
  }

  // The stops go first, while their parcels still have links to leave by.
  jumped = @remove_other_stops(edit network)
  @cut_other_links(edit network)
  @put_back_stops(edit network)
  @put_back_links(edit network)
  jumped
}

// The farthest goes first, so that no removal cuts off a stop that has yet to go.
fn Outline.remove_other_stops(self, edit network: Network) -> Size {
  depths = @depths(network)
  others = network.stops.keys().filter(id => not @stops.has(id))
  var jumped: Size = 0
  for id in others.sorted_by(id => -depths[id]) { jumped += editing.remove_stop(edit network, id) }
  jumped
}

// How many links lie between each of the network's stops and one that stays. Where the links run
// out, the count goes on across the narrowest gap.
fn Outline.depths(self, network: Network) -> Map<StopId, Int> {
  var found = Map<StopId, Int>(), depth = 0
  var ring = network.stops.keys().filter(id => @stops.has(id))
  loop {
    for id in ring { found[id] = depth }
    depth += 1
    ring = network.links
      .filter(link => found.has(link.a) != found.has(link.b))
      .map(link => if found.has(link.a) { link.b } else { link.a })
    if ring.is_empty() {
      ring.push(nearest_other(network, found.keys()) else return found)
    }
  }
}

// The stop that's nearest to any of these, and isn't one of them.
fn nearest_other(network: Network, ids: [StopId]) -> StopId? {
  others = network.stops.keys().filter(id => not ids.has(id))
  pairs = others.flat_map(other => ids.map(id => (other, id)))
  (try pairs.min_by(((other, id)) => (network.stops[other].at - network.stops[id].at).length())).0
}

fn Outline.cut_other_links(self, edit network: Network) {
  while network.links.find_where(link => not @links.has((link.a, link.b))) is some(index) {
    network.cut(index)
  }
}

fn Outline.put_back_stops(self, edit network: Network) {
  for id, site in @stops {
    if not network.stops.has(id) { network.put_back_stop(id, site.at) }
    if network.stops[id].role != site.role { network.set_role(id, site.role) }
  }
}

fn Outline.put_back_links(self, edit network: Network) {
  for (a, b) in @links { network.connect(a, b) }
}
