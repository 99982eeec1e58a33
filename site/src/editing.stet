// The edits that a person can make to the web, by places in the world.
import shading { Vec2 }
import ./colors { Color }
import ./geometry { crosses, distance_to_segment, link_near, stop_near, stops_by_distance }
import ./network { Network, is_part_of }
import ./parts { Role, StopId }
import ./scenes { spacing }
import ./traffic { full_pile }

// No two stops are closer than this, so that their piles have room.
pub const elbow_room: F32 = 9

// A link keeps this far from the stops that it doesn't join, or it would seem to join them.
const clearance: F32 = 3

// How near the scissors have to be to a stop to remove it, or to a link to cut it.
pub const scissors_reach: F32 = 2.6

// A pen that passes this near a stop joins it.
const pen_reach: F32 = 4.5

// Fitting the hills takes time for each pair of stops.
pub const most_stops = 160

pub type Refusal = too_many_stops | last_stop

fn add_stop(edit network: Network, at: Vec2) -> StopId {
  claim fails == ((old network.stops).size >= 160)
  claim if fails { identical(network, old network) } else { network.stops.size <= 160 }

  if network.stops.size >= most_stops { fail Refusal.too_many_stops }
  network.add_stop(at)
}

// ## Placing

// A press that's too near a stop or a link to make another stop means the nearest one.
pub fn stop_meant(network: Network, at: Vec2) -> StopId? {
  if link_near(network, at, clearance) is not none { return stops_by_distance(network, at).first() }
  stop_near(network, at, elbow_room)
}

// A stop that a straight link between these two would lie over.
fn stop_between(network: Network, a: StopId, b: StopId) -> StopId? {
  (from, to) = (network.stops[a].at, network.stops[b].at)
  network.stops.keys().first_where(
    id => id != a and id != b and distance_to_segment(network.stops[id].at, from, to) <= clearance
  )
}

// The stop at this place. If there's none, one is made, and linked to the neighbors that it can
// reach without crossing a link or a stop.
pub fn settle(edit network: Network, at: Vec2) -> StopId {
  if stop_meant(network, at) is some(id) { return id }
  id = add_stop(edit network, at)
  for other in stops_by_distance(network, at) {
    there = network.stops[other].at
    if (there - at).length() > spacing * 1.35 { break }
    is_blocked = network.links.any(
      link => not link.touches(id) and not link.touches(other) and crosses(network, link, at, there)
    )
    if not is_blocked and stop_between(network, id, other) is none { network.connect(id, other) }
  }

  id
}

// Giving a stop the role that it already has takes that away.
pub fn toggle_role(edit network: Network, at: Vec2, role: Role) {
  id = settle(edit network, at)
  network.set_role(id, if network.stops[id].role == role { :plain } else { role })
}

// Makes one parcel by hand. As at a source, a full pile takes no more.
pub fn pour(edit network: Network, at: Vec2, color: Color) {
  id = stop_near(network, at, spacing) else return
  if network.stops[id].pile(color) < full_pile { network.make(id, color) }
}

// ## Drawing

// Returns the stop that a stroke begins at.
pub fn start_stroke(edit network: Network, at: Vec2) -> StopId {
  stop_meant(network, at) else add_stop(edit network, at)
}

// Moves a pen whose last stop is `anchor`. It joins the stops that it passes, and leaves new ones
// in open ground. It goes in small steps, so that a quick stroke draws what a slow one would.
pub fn extend_stroke(edit network: Network, edit anchor: StopId, from: Vec2, to: Vec2) {
  steps = ((to - from).length() * 2).to_int_clamped(0, 2000) + 1
  for step in 1..=steps {
    at = from.mix(to, F32(step) / F32(steps))
    is_far = (at - network.stops[anchor].at).length() >= spacing
    if stop_near(network, at, pen_reach) is some(passed) {
      join(edit network, edit anchor, passed)
    } else if is_far and stop_meant(network, at) is none {
      join(edit network, edit anchor, add_stop(edit network, at))
    }
  }
}

pub fn finish_stroke(edit network: Network, anchor: StopId, at: Vec2) {
  lay(edit network, anchor, start_stroke(edit network, at))
}

fn join(edit network: Network, edit anchor: StopId, next: StopId) {
  lay(edit network, anchor, next)
  anchor = next
}

// Links two stops, by way of any that lie between them.
fn lay(edit network: Network, a: StopId, b: StopId) {
  if stop_between(network, a, b) is some(middle) {
    lay(edit network, a, middle)
    lay(edit network, middle, b)
  } else {
    network.connect(a, b)
  }
}

// ## Cutting

// Cuts every link that the line passes over.
pub fn slash(edit network: Network, from: Vec2, to: Vec2) {
  for index in reverse 0..network.links.size {
    if crosses(network, network.links[index], from, to) { network.cut(index) }
  }
}

// If the stop `gone` had a link, removing it put no parcel on a stop that it wasn't linked to.
spec fn no_parcel_jumped(now: Network, before: Network, gone: StopId) -> Bool {
  if before.links.any(link => link.touches(gone)) {
    every id, stop in now.stops {
      before.are_linked(gone, id) or before.stops.get(id)?.queues == stop.queues
    }
  }
}

// Removes the stop at this place, or else cuts the link there. Returns how many parcels had to jump
// to the nearest stop, because theirs had no links.
pub fn snip(edit network: Network, at: Vec2) -> ignorable Size {
  spec before = old network
  claim every gone, _ in before.stops {
    if not network.stops.has(gone) { no_parcel_jumped(network, before, gone) }
  }

  // No figure in the ledger changes.
  claim network.made == before.made and network.delivered == before.delivered
  claim every color: Color { network.count_out(color) == before.count_out(color) }

  if stop_near(network, at, scissors_reach) is some(id) {
    if network.stops.size == 1 { fail Refusal.last_stop }
    return remove_stop(edit network, id)
  }

  if link_near(network, at, scissors_reach) is some(index) { network.cut(index) }
  0
}

// Its piles go to the nearest stop that it's linked to. Returns how many parcels had to jump, as
// `snip` does.
pub fn remove_stop(edit network: Network, id: StopId) -> Size {
  require network.stops.has(id) and network.stops.size > 1
  spec before = old network
  claim is_part_of(network, before) and not network.stops.has(id)
  claim no_parcel_jumped(network, before, id)
  claim if before.links.any(link => link.touches(id)) { result == 0 }

  nearest_first = stops_by_distance(network, network.stops[id].at)
  nearest = nearest_first.first_where(other => other != id) else panic("there's another stop")
  nearest_linked = nearest_first.first_where(other => network.are_linked(id, other))
  jumped = if nearest_linked is none { network.stops[id].piles().sum() } else { 0 }
  network.remove_stop(id, nearest_linked else nearest)
  prove every other, stop in network.stops {
    nearest_linked is none
      or before.are_linked(id, other)
      or every color: Color { stop.queue(color) == before.stops[other].queue(color) }
  }

  jumped
}
