// Things that are left in the picture after something has happened: a ripple where parcels were
// delivered, a scar where a link was cut, and a bar on a source that has turned a parcel away.
import shading { Vec2 }
import ./colors { Color }
import ./events { Event }
import ./network { Network }
import ./parts { Link, StopId }
import ./traffic { ticks_per_second }

pub const ripple_seconds: F32 = 0.9

// A bar goes by the world's clock, so it stays while that's paused.
const bar_ticks = 3 * ticks_per_second

pub data Ripple { at: Vec2, color: Color, age: F32 = 0 }

pub data Scar { a: StopId, b: StopId, age: F32 = 0 }

// `bars` has the tick in which each barred source last turned a parcel away, and `links` is what
// the network had when it was last looked at.
pub type Traces {
  pub readonly ripples: List<Ripple> = [],
  pub readonly scars: List<Scar> = [],
  pub readonly bars: Map<(StopId, Color), Size> = Map(),
  links: Set<(StopId, StopId)> = Set(),
}

pub fn Traces.new() -> Traces { Traces {} }

// Called with each tick's events. A busy sink would be a blur if every parcel made a ripple.
pub fn Traces.watch(edit self, network: Network, events: [Event]) {
  for event in events {
    if event is :turned_away(id, color) { @bars[(id, color)] = network.now }
    :delivered(id, color, _) = event else continue
    at = network.stops[id].at
    if @ripples.any(ripple => ripple.at == at and ripple.age < 0.2) { continue }
    @ripples.push(Ripple { at, color })
  }
}

// Called for each frame. A scar stays until its link is drawn again, or one of its stops goes.
pub fn Traces.follow(edit self, network: Network, seconds: F32) {
  for edit ripple in @ripples { ripple.age += seconds }
  @ripples.retain(ripple => ripple.age < ripple_seconds)

  @bars.retain(
    ((id, color), tick) => network.stops.get(id)?.role == :source(color)
      and network.now - tick < bar_ticks
  )

  for edit scar in @scars { scar.age += seconds }
  links = Set.of(network.links.map(ends))
  for (a, b) in @links {
    if not links.has((a, b)) { @scars.push(Scar { a, b }) }
  }

  @scars.retain(
    scar => network.stops.has(scar.a)
      and network.stops.has(scar.b)
      and not links.has((scar.a, scar.b))
  )
  @links = links
}

// The links that have just gone weren't cut.
pub fn Traces.leave_no_scars(edit self, network: Network) {
  @links = Set.of(network.links.map(ends))
}

pub fn Traces.lift_bars(edit self) { @bars.clear() }

fn ends(link: Link) -> (StopId, StopId) { (min(link.a, link.b), max(link.a, link.b)) }
