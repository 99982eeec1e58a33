// One tick of the clock: parcels land, sinks take theirs, sources make more, and free links choose.
import random { Rng }
import ./colors { Color }
import ./network { Network }
import ./parts { Link, Parcel, StopId }
import ./slope

pub const ticks_per_second = 60

// A source waits while its own pile is this tall, so one that's cut off doesn't grow forever.
pub const full_pile = 55

// How many parcels each source makes in a minute, on average. A link can carry 150.
pub type Supply = Int where 0 <= it <= 600

// What happened in a tick, in order, for whatever watches the network.
pub type Event =
  | made(at: StopId, color: Color)
  | left(link: Link, parcel: Parcel)
  | landed(link: Link, parcel: Parcel)
  | delivered(at: StopId, color: Color, count: Size)

pub fn tick(edit network: Network, supply: Supply, edit rng: Rng) -> List<Event> {
  var events = List<Event>()
  for index in 0..network.links.size {
    parcel = network.advance(index) else continue
    events.push(:landed(network.links[index], parcel))
  }

  for id in network.stops.keys() { tend_stop(edit network, id, supply, edit rng, edit events) }

  serve_links(edit network, edit rng, edit events)
  events
}

fn tend_stop(
  edit network: Network,
  id: StopId,
  supply: Supply,
  edit rng: Rng,
  edit events: List<Event>,
) {
  match network.stops[id].role {
    :plain => {}
    :sink(color) => {
      count = network.deliver(id)
      if count > 0 { events.push(:delivered(id, color, count)) }
    }
    :source(color) => {
      is_due = rng.below(60 * ticks_per_second) < supply
      if not is_due or network.stops[id].pile(color) >= full_pile { return }
      network.make(id, color)
      events.push(:made(id, color))
    }
  }
}

// A free link, by its place in the network's list.
data Turn { index: Size, pull: Int }

// Several links may want the same parcel, so the steepest goes first. Equals go in a random order,
// which keeps the order that links were drawn in from steering anything.
fn serve_links(edit network: Network, edit rng: Rng, edit events: List<Event>) {
  var turns = List<Turn>()
  for index, link in network.links {
    if link.parcel is none { turns.push(Turn { index, pull: pull_on(network, link) }) }
  }

  rng.shuffle(edit turns)
  while turns.find_max_by(turn => turn.pull) is some(first) and turns[first].pull > 0 {
    index = turns.remove(first).index

    // Links that shared a throw would not be fair, since what one takes changes the next one's tie.
    network.serve(index, rng.below(slope.die_faces))
    link = network.links[index]
    parcel = link.parcel else panic("a link that pulls has a parcel to carry")
    events.push(:left(link, parcel))

    // That pile is now smaller, which its other links can see.
    for edit turn in turns {
      other = network.links[turn.index]
      if other.touches(link.origin(parcel)) { turn.pull = pull_on(network, other) }
    }
  }
}

fn pull_on(network: Network, link: Link) -> Int {
  slope.pull(network.end(link.a), network.end(link.b), network.hint)
}
