// Follows one parcel from its source, by its color and its number.
import shading { Vec2 }
import ./colors { Color }
import ./events { Event }
import ./network { Network }
import ./parts { Parcel, StopId }

// A parcel that can't reach a sink may wander forever, so only the end of its path is kept.
const longest_path = 200

pub type Place = waiting(at: StopId) | crossing(from: StopId, to: StopId) | delivered

// `shortest` is how many links the nearest sink was from the source, if one could be reached.
pub type Journey {
  pub readonly color: Color,
  pub readonly place: Place,
  pub readonly path: List<Vec2>,
  pub readonly crossings: Size = 0,
  pub readonly ticks: Size = 0,
  pub readonly shortest: Size?,
  pub readonly number: Size,
  began: Size,
}

// Begins with the first parcel that this tick made, of the wanted color if there is one.
pub fn Journey.begin(network: Network, events: [Event], wanted: Color?) -> Journey? {
  for index, event in events {
    :made(at, color, number) = event else continue
    if wanted is not none and wanted != color { continue }
    var journey = Journey {
      color,
      place: :waiting(at),
      path: [network.stops[at].at],
      shortest: network.hops_to_sink(at, color),
      number,
      began: network.now,
    }

    journey.watch(network, events[index + 1..])
    return journey
  }

  none
}

// Called with each tick's events.
pub fn Journey.watch(edit self, network: Network, events: [Event]) {
  if @place == :delivered { return }
  @ticks = network.now - @began
  for event in events {
    match event {
      :left(link, parcel) if @follows(parcel) => {
        @place = :crossing(link.origin(parcel), link.target(parcel))
      }
      :landed(link, parcel) if @follows(parcel) => {
        @crossings += 1
        @arrive(network, link.target(parcel))
      }
      :delivered(sink, color, _) if color == @color and @place == :waiting(sink) => {
        @place = :delivered
      }
      else => {}
    }
  }
}

fn Journey.follows(self, parcel: Parcel) -> Bool {
  parcel.color == @color and parcel.trip.number == @number
}

fn Journey.arrive(edit self, network: Network, at: StopId) {
  @place = :waiting(at)
  if @path.last() != network.stops[at].at { @path.push(network.stops[at].at) }
  if @path.size > longest_path { _ = @path.remove(0) }
}

// Finds the parcel again, if a cut has put it back or its stop has been removed. That stop may be
// back by now, without it.
pub fn Journey.catch_up_with_edits(edit self, network: Network) {
  was_moved = match @place {
    :waiting(at) => not @is_waiting_at(network, at)
    :crossing(_, _) => @riding(network) is none
    :delivered => false
  }

  if not was_moved { return }
  holder = network.stops.keys().first_where(id => @is_waiting_at(network, id))
  @arrive(network, holder else panic("an edit loses no parcel"))
}

fn Journey.is_waiting_at(self, network: Network, id: StopId) -> Bool {
  network.stops.get(id) is some(stop) and stop.queue(@color).any(trip => trip.number == @number)
}

fn Journey.riding(self, network: Network) -> Parcel? {
  :crossing(from, to) = @place else return none
  link = try network.links.first_where(link => link.joins(from, to))
  link.parcel
}

// `early` is the part of a tick that has passed since the last one.
pub fn Journey.position(self, network: Network, early: F32) -> Vec2 {
  last_stop = @path[@path.size - 1]
  (:crossing(_, to), some(parcel)) = (@place, @riding(network)) else return last_stop
  last_stop.mix(network.stops[to].at, parcel.share_crossed(early))
}
