// Follows one parcel from its source. The network only counts parcels, so this treats each pile as
// a queue, and keeps track of how many are ahead of ours.
import shading { Vec2 }
import ./colors { Color }
import ./network { Network }
import ./parts { Link, Parcel, StopId }
import ./traffic { Event }

// A parcel that can't reach a sink may wander forever, so only the end of its path is kept.
const longest_path = 200

pub type Place = waiting(at: StopId, ahead: Size) | crossing(from: StopId, to: StopId) | delivered

// `shortest` is how many links the nearest sink was from the source, if one could be reached.
pub type Journey {
  pub readonly color: Color,
  pub readonly place: Place,
  pub readonly path: List<Vec2>,
  pub readonly crossings: Size = 0,
  pub readonly shortest: Size?,
}

// Begins with the first parcel that this tick made, of the wanted color if there is one.
pub fn Journey.begin(network: Network, events: [Event], wanted: Color?) -> Journey? {
  for index, event in events {
    :made(at, color) = event else continue
    if wanted is not none and wanted != color { continue }
    var journey = Journey {
      color,
      place: back_of_queue(network, events, at, color),
      path: [network.stops[at].at],
      shortest: network.hops_to_sink(at, color),
    }

    journey.watch(network, events[index + 1..])
    return journey
  }

  none
}

// The network is as the tick left it, so those that have since set out are counted back in. A sink
// has emptied its pile, and then nothing is ahead.
fn back_of_queue(network: Network, events: [Event], at: StopId, color: Color) -> Place {
  gone = events.count(
    event => event is :left(link, parcel) and parcel.color == color and link.origin(parcel) == at
  )
  :waiting(at, max(network.stops[at].pile(color) + gone - 1, 0))
}

// Called with each tick's events.
pub fn Journey.watch(edit self, network: Network, events: [Event]) {
  for event in events {
    match (@place, event) {
      (:waiting(at, ahead), :left(link, parcel)) if @is_leaving(link, parcel, at) => {
        @place = if ahead > 0 {
          :waiting(at, ahead - 1)
        } else {
          :crossing(at, link.target(parcel))
        }
      }
      (:waiting(at, _), :delivered(sink, color, _)) if sink == at and color == @color => {
        @place = :delivered
      }
      (:crossing(from, to), :landed(link, _)) if link.joins(from, to) => {
        @place = back_of_queue(network, events, to, @color)
        @crossings += 1
        @path.push(network.stops[to].at)
        if @path.size > longest_path { _ = @path.remove(0) }
      }
      else => {}
    }
  }
}

fn Journey.is_leaving(self, link: Link, parcel: Parcel, at: StopId) -> Bool {
  parcel.color == @color and link.origin(parcel) == at
}

// Catches up with any edits. If the parcel's stop was removed, it's lost in the heir's pile.
pub fn Journey.after_edits(take self, network: Network) -> Journey? {
  match @place {
    :waiting(at, _) if not network.stops.has(at) => none
    :crossing(from, _) if not network.stops.has(from) => none
    :crossing(from, _) if @riding(network) is none => {
      Journey { ..self, place: back_of_queue(network, [], from, @color) }
    }
    else => self
  }
}

fn Journey.riding(self, network: Network) -> Parcel? {
  :crossing(from, to) = @place else return none
  link = try network.links.first_where(link => link.joins(from, to))
  link.parcel
}

// `early` is the part of a tick that has passed since the last one.
pub fn Journey.position(self, network: Network, early: F32) -> Vec2 {
  last_stop = @path[@path.size - 1]
  (:crossing(_, to), some(parcel)) = (@place, @riding(network)) else return last_stop
  last_stop.mix(network.stops[to].at, parcel.share_crossed(early))
}
