// One tick of the clock: parcels land, sinks take theirs, sources make more, and free links choose.
import random { Rng }
import ./colors { Color }
import ./network { Network }
import ./parts { Link, Parcel, StopId }
import ./slope

pub const ticks_per_second = 60

// A source waits while its own pile is this tall, so one that's cut off doesn't grow forever.
pub const full_pile = 55

// How many parcels each source makes in a minute, on average. A link can carry 150.
pub type Supply = Int where 0 <= it <= 600

// What happened in a tick, in order, for whatever watches the network.
pub type Event =
  | made(at: StopId, color: Color)
  | left(link: Link, parcel: Parcel)
  | landed(link: Link, parcel: Parcel)
  | delivered(at: StopId, color: Color, count: Size)

pub fn tick(edit network: Network, supply: Supply, edit rng: Rng) -> List<Event> {
  var events = List<Event>()
  for index in 0..network.links.size {
    parcel = network.advance(index) else continue
    events.push(:landed(network.links[index], parcel))
  }

  for id in network.stops.keys() { tend_stop(edit network, id, supply, edit rng, edit events) }

  for index in serving_order(network, edit rng) {
    // Links that shared a throw would not be fair, since what one takes changes the next one's tie.
    network.serve(index, rng.below(slope.die_faces))
    link = network.links[index]
    if link.parcel is some(parcel) { events.push(:left(link, parcel)) }
  }

  events
}

fn tend_stop(
  edit network: Network,
  id: StopId,
  supply: Supply,
  edit rng: Rng,
  edit events: List<Event>,
) {
  match network.stops[id].role {
    :plain => {}
    :sink(color) => {
      count = network.deliver(id)
      if count > 0 { events.push(:delivered(id, color, count)) }
    }
    :source(color) => {
      is_due = rng.below(60 * ticks_per_second) < supply
      if not is_due or network.stops[id].pile(color) >= full_pile { return }
      network.make(id, color)
      events.push(:made(id, color))
    }
  }
}

// The free links. Several may want the same parcel, so the steepest goes first, and equals go in a
// random order, which keeps the order that links were drawn in from steering anything.
fn serving_order(network: Network, edit rng: Rng) -> List<Size> {
  var free = List<(Size, Int)>()
  for index, link in network.links {
    if link.parcel is not none { continue }
    best = slope.steepest(network.end(link.a), network.end(link.b), network.hint, 0)
    free.push((index, best?.drop else 0))
  }

  rng.shuffle(edit free)
  free.sort_by(((_, drop)) => -drop)
  free.map(((index, _)) => index)
}
