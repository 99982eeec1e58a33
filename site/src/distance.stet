// How many links lie between each stop and the nearest sink of each color. Only the hint uses this
// to move parcels. With no hint, nothing that moves knows where a sink is.
import ./colors { Color }
import ./parts { Link, Stop, StopId }

// A stop that can't reach a sink of some color has no entry for it.
pub type Distances = Map<(StopId, Color), Size>

pub fn measure(stops: Map<StopId, Stop>, links: [Link]) -> Distances {
  var neighbors = Map<StopId, List<StopId>>()
  for link in links {
    neighbors.get_or_insert(link.a, []).push(link.b)
    neighbors.get_or_insert(link.b, []).push(link.a)
  }

  var found = Map<(StopId, Color), Size>(), frontier = Deque<(StopId, Color)>()
  for id, stop in stops {
    if stop.role is :sink(color) {
      found[(id, color)] = 0
      frontier.push_back((id, color))
    }
  }

  // The search spreads from all the sinks at once, a link at a time.
  while frontier.pop_front() is some((id, color)) {
    nearby = neighbors.get(id) else continue
    for next in nearby {
      if found.has((next, color)) { continue }
      found[(next, color)] = found[(id, color)] + 1
      frontier.push_back((next, color))
    }
  }

  found
}
