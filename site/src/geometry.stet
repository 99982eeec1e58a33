// Finds what's at a place in the world.
import shading { Vec2, saturate }
import ./network { Network }
import ./parts { Link, StopId }

pub fn distance_to_segment(at: Vec2, from: Vec2, to: Vec2) -> F32 {
  along = saturate((at - from).dot(to - from) / max((to - from).length_squared(), 1e-6))
  (at - from.mix(to, along)).length()
}

// The places of a link's two stops.
pub fn span(network: Network, link: Link) -> (Vec2, Vec2) {
  (network.stops[link.a].at, network.stops[link.b].at)
}

// Whether the line from `from` to `to` passes over a link. One that ends exactly on the link counts
// as being on one side of it, so a stroke can't slip through between two of its moves.
pub fn crosses(network: Network, link: Link, from: Vec2, to: Vec2) -> Bool {
  (a, b) = span(network, link)
  is_left(a, b, from) != is_left(a, b, to) and is_left(from, to, a) != is_left(from, to, b)
}

fn is_left(from: Vec2, to: Vec2, point: Vec2) -> Bool { (to - from).cross(point - from) < 0 }

// All the stops, with the nearest first.
pub fn stops_by_distance(network: Network, at: Vec2) -> List<StopId> {
  network.stops.keys().sorted_by(id => (network.stops[id].at - at).length())
}

pub fn stop_near(network: Network, at: Vec2, within: F32) -> StopId? {
  nearest = try network.stops.keys().min_by(id => (network.stops[id].at - at).length())
  if (network.stops[nearest].at - at).length() <= within { nearest } else { none }
}

// Returns the link's place in the network's list.
pub fn link_near(network: Network, at: Vec2, within: F32) -> Size? {
  var nearest: Size? = none, least = within
  for index, link in network.links {
    (a, b) = span(network, link)
    distance = distance_to_segment(at, a, b)
    if distance <= least { (nearest, least) = (index, distance) }
  }

  nearest
}
