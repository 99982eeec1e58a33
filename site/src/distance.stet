// How many links lie between each stop and the nearest sink of each color. Only the hint uses this
// to move parcels. With no hint, nothing that moves knows where a sink is.
import ./colors { Color }
import ./parts { Link, Stop, StopId }

// A stop that can't reach a sink of some color has no entry for it.
pub type Distances = Map<(StopId, Color), Size>

// A sink of this color can be reached from the stop by crossing no more than `most` links.
pub spec fn is_within(
  stops: Map<StopId, Stop>,
  links: [Link],
  id: StopId,
  color: Color,
  most: Int,
) -> Bool {
  if most < 0 { return false }
  stops.get(id)?.role == :sink(color) or any link in links {
    link.touches(id) and is_within(stops, links, other_end(link, id), color, most - 1)
  }
}

// A sink is at distance 0, and any other stop is one link further than its nearest neighbor.
// `is_shortest_way` shows that only the true distances are like that.
pub spec fn are_true(distances: Distances, stops: Map<StopId, Stop>, links: [Link]) -> Bool {
  start_at_sinks(distances, stops)
    and lead_to_sinks(distances, stops, links)
    and every link in links {
      every color: Color {
        spreads(distances, link.a, link.b, color) and spreads(distances, link.b, link.a, color)
      }
    }
}

spec fn start_at_sinks(distances: Distances, stops: Map<StopId, Stop>) -> Bool {
  every id, stop in stops {
    if stop.role is :sink(color) { distances.get((id, color)) == 0 }
  }
}

// Each stop that has a distance is a sink, or has a neighbor that's one link nearer.
spec fn lead_to_sinks(distances: Distances, stops: Map<StopId, Stop>, links: [Link]) -> Bool {
  every key, hops in distances {
    (id, color) = key
    if hops == 0 {
      stops.has(id) and stops[id].role == :sink(color)
    } else {
      any link in links {
        link.touches(id) and distances.get((other_end(link, id), color)) == hops - 1
      }
    }
  }
}

// If `from` can reach a sink, so can `to`, in one more link at most.
spec fn spreads(distances: Distances, from: StopId, to: StopId, color: Color) -> Bool {
  hops = distances.get((from, color)) else return true
  distances.get((to, color)) is some(further) and further <= hops + 1
}

spec fn other_end(link: Link, id: StopId) -> StopId {
  if link.a == id { link.b } else { link.a }
}

// A stop's distance is the fewest links that lead to a sink, and it has none if none do.
pub proof fn is_shortest_way(
  distances: Distances,
  stops: Map<StopId, Stop>,
  links: [Link],
  id: StopId,
  color: Color,
  most: Int,
) {
  require are_true(distances, stops, links)
  claim is_within(stops, links, id, color, most)
    == (distances.get((id, color)) is some(hops) and hops <= most)

  if most >= 0 {
    prove every link in links {
      next = other_end(link, id)
      is_within(stops, links, next, color, most - 1)
        == (distances.get((next, color)) is some(hops) and hops <= most - 1)
    } by {
      is_shortest_way(distances, stops, links, other_end(link, id), color, most - 1)
    }
  }
}

type Neighbors = Map<StopId, List<StopId>>

spec fn lists(neighbors: Neighbors, id: StopId, next: StopId) -> Bool {
  neighbors.has(id) and neighbors[id].has(next)
}

fn neighbors_of(links: [Link]) -> Neighbors {
  claim every link in links {
    lists(result, link.a, link.b) and lists(result, link.b, link.a)
  }

  claim every id, nearby in result {
    every next in nearby {
      any link in links { link.joins(id, next) }
    }
  }

  var neighbors = Map<StopId, List<StopId>>()
  for link in links {
    neighbors.get_or_insert(link.a, []).push(link.b)
    neighbors.get_or_insert(link.b, []).push(link.a)
  }

  neighbors
}

// The search has spread from this stop to all its neighbors.
spec fn is_explored(found: Distances, neighbors: Neighbors, key: (StopId, Color)) -> Bool {
  nearby = neighbors.get(key.0) else return true
  every next in nearby { spreads(found, key.0, next, key.1) }
}

// The nearest stops are at the front, which is why the first way found to a stop is the shortest.
spec fn is_in_order(found: Distances, frontier: [(StopId, Color)]) -> Bool {
  (every key in frontier { found.has(key) }) and every later in 0..frontier.size {
    every earlier in 0..later { found[frontier[earlier]] <= found[frontier[later]] }
  }
}

pub fn measure(stops: Map<StopId, Stop>, links: [Link]) -> Distances {
  claim are_true(result, stops, links)

  neighbors = neighbors_of(links)
  var found = Map<(StopId, Color), Size>(), frontier = Deque<(StopId, Color)>()
  for id, stop in stops {
    invariant every key in frontier.items() { found.has(key) }
    invariant every key, hops in found {
      hops == 0
        and stops.has(key.0)
        and stops[key.0].role == :sink(key.1)
        and frontier.items().has(key)
    }

    invariant every other, done in stops {
      _rest.has(other) or if done.role is :sink(color) { found.get((other, color)) == 0 }
    }

    if stop.role is :sink(color) {
      found[(id, color)] = 0
      frontier.push_back((id, color))
    }
  }

  // The search spreads from all the sinks at once, a link at a time.
  while frontier.pop_front() is some((id, color)) {
    invariant start_at_sinks(found, stops) and lead_to_sinks(found, stops, links)
    invariant is_in_order(found, frontier.items())
    invariant every key in frontier.items() {
      every _, hops in found { hops <= found[key] + 1 }
    }

    invariant every key, _ in found {
      frontier.items().has(key) or is_explored(found, neighbors, key)
    }

    nearby = neighbors.get(id) else continue
    spec reached = found[(id, color)]
    for at, next in nearby {
      invariant start_at_sinks(found, stops) and lead_to_sinks(found, stops, links)
      invariant is_in_order(found, frontier.items()) and found.get((id, color)) == reached
      invariant every key in frontier.items() { reached <= found[key] }
      invariant every _, hops in found { hops <= reached + 1 }
      invariant every key, _ in found {
        key == (id, color) or frontier.items().has(key) or is_explored(found, neighbors, key)
      }

      invariant every done in nearby[..at] { found.has((done, color)) }

      if found.has((next, color)) { continue }
      found[(next, color)] = found[(id, color)] + 1
      frontier.push_back((next, color))
    }
  }

  found
}
