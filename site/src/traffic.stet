// One tick of the clock: parcels land, sinks take theirs, sources make more, and free links choose.
import random { Rng }
import ./colors { Color }
import ./events { Event }
import ./network { Network, is_on_time, same_stops }
import ./parts { Link, Parcel, Role, StopId }
import ./turns { goes_back, is_resting, leaving, may_have_loaded, no_new_landings, serve_links }

pub const ticks_per_second = 60

// A source turns parcels away while its own pile is this tall, so it doesn't grow forever.
pub const full_pile = 55

// How many parcels each source makes in a minute, on average. A link can carry 150.
pub type Supply = Int where 0 <= it <= 600

pub fn tick(edit network: Network, supply: Supply, edit rng: Rng) -> List<Event> {
  claim same_stops(network, old network) and network.links.size == (old network.links).size
  claim network.now == old network.now + 1

  // Every parcel on a link moves on, and any other that's there has just set out.
  claim every k, link in old network.links { may_have_loaded(network.links[k], moved_on(link)) }

  // A crossing takes exactly 24 ticks, unless that link has just landed a parcel of the same color
  // that came the other way.
  claim every k, link in old network.links {
    if network.links[k].parcel is some(parcel) and parcel.progress == 0 {
      parcel.ticks == 24 or goes_back(parcel, due_to_land(link))
    }
  }

  // A pile changes only by what lands on it, what sets out from it, and what its stop's role does.
  claim every id, stop in old network.stops {
    every color: Color {
      with_landings = stop.pile(color) + landing(old network.links, id, color)
      before_leaving = network.stops[id].pile(color) + leaving(network.links, id, color)
      is_tended(stop.role, color, with_landings, before_leaving)
    }
  }

  // A parcel that was made at its own sink would leave no trace on a pile, but pad the ledger.
  claim before Network.make(now, id, color) { now.stops.get(id)?.role == :source(color) }

  // No link is left idle while its steepest color has a parcel to send.
  claim every link in network.links { link.parcel is not none or is_resting(network, link) }

  var events = List<Event>()
  network.begin_tick()
  move_parcels(edit network, edit events)
  tend_stops(edit network, supply, edit rng, edit events)
  prove every id, _ in old network.stops {
    every color: Color { leaving(network.links, id, color) == 0 }
  }

  serve_links(edit network, edit rng, edit events)
  events
}

// How many parcels of this color will land at this stop in the next tick.
spec fn landing(links: [Link], at: StopId, color: Color) -> Int {
  links.count(
    link => link.parcel is some(parcel)
      and parcel.progress + 1 == parcel.ticks
      and parcel.color == color
      and link.target(parcel) == at
  )
}

// The parcel that this link will set down in the next tick, if any.
spec fn due_to_land(link: Link) -> Parcel? {
  if link.parcel is some(parcel) and parcel.progress + 1 == parcel.ticks { parcel } else { none }
}

// Each landing that the events tell of was due on the link that they name.
spec fn landings_were_due(events: [Event], links: [Link]) -> Bool {
  every event in events {
    every link in links {
      if event is :landed(crossed, parcel) and crossed.joins(link.a, link.b) {
        due_to_land(link) == parcel
      }
    }
  }
}

// The link a tick later, if it doesn't pick up another parcel.
spec fn moved_on(link: Link) -> Link {
  if link.parcel is some(parcel) and parcel.progress + 1 < parcel.ticks {
    Link { ..link, parcel: Parcel { ..parcel, progress: parcel.progress + 1 } }
  } else {
    Link { ..link, parcel: none }
  }
}

fn move_parcels(edit network: Network, edit events: List<Event>) {
  proved require events.is_empty()
  proved require every link in network.links { is_on_time(link, network.now - 1) }
  claim landings_were_due(events, old network.links)
  claim same_stops(network, old network)
  claim network.made == old network.made and network.delivered == old network.delivered
  claim network.links.size == (old network.links).size
  claim every k, link in old network.links { network.links[k] == moved_on(link) }
  claim every id, stop in old network.stops {
    every color: Color {
      network.stops[id].pile(color) == stop.pile(color) + landing(old network.links, id, color)
    }
  }

  for index in 0..network.links.size {
    invariant same_stops(network, old network) and network.now == old network.now
    invariant every k, link in old network.links {
      network.links[k] == if k < index { moved_on(link) } else { link }
    }

    invariant every id, stop in old network.stops {
      every color: Color {
        network.stops[id].pile(color)
          == stop.pile(color) + landing((old network.links)[..index], id, color)
      }
    }

    parcel = network.advance(index) else continue
    events.push(:landed(network.links[index], parcel))
  }
}

// What a stop's role allows a pile to become. A sink takes all of its own color, a source may add
// one of its own to a pile that isn't full, and any other pile is left alone.
spec fn is_tended(role: Role, color: Color, before: Int, after: Int) -> Bool {
  if role == :sink(color) { return after == 0 }
  after == before or (role == :source(color) and before < 55 and after == before + 1)
}

fn tend_stops(edit network: Network, supply: Supply, edit rng: Rng, edit events: List<Event>) {
  claim same_stops(network, old network) and network.links == old network.links
  claim no_new_landings(events, old events)
  claim every id, stop in old network.stops {
    every color: Color {
      is_tended(stop.role, color, stop.pile(color), network.stops[id].pile(color))
    }
  }

  ids = network.stops.keys()
  for at, id in ids {
    invariant same_stops(network, old network) and network.links == old network.links
    invariant every other, stop in old network.stops {
      every color: Color {
        pile = network.stops[other].pile(color)
        if ids[..at].has(other) {
          is_tended(stop.role, color, stop.pile(color), pile)
        } else {
          pile == stop.pile(color)
        }
      }
    }

    tend_stop(edit network, id, supply, edit rng, edit events)
  }
}

fn tend_stop(
  edit network: Network,
  id: StopId,
  supply: Supply,
  edit rng: Rng,
  edit events: List<Event>,
) {
  require network.stops.has(id)
  spec stop = (old network).stops[id]

  // A parcel that's due is made, or else turned away if the pile is full. No other is either.
  claim every color: Color {
    made = network.made[Int(color)] - (old network.made)[Int(color)]
    turned_away = network.turned_away[Int(color)] - (old network.turned_away)[Int(color)]
    if stop.role == :source(color) and last Rng.below returned throw and throw < supply {
      (made, turned_away) == if stop.pile(color) >= 55 { (0, 1) } else { (1, 0) }
    } else {
      (made, turned_away) == (0, 0)
    }
  }

  match network.stops[id].role {
    :plain => {}
    :sink(color) => {
      count = network.deliver(id)
      if count > 0 { events.push(:delivered(id, color, count)) }
    }
    :source(color) => {
      is_due = rng.below(60 * ticks_per_second) < supply
      if not is_due { return }
      if network.stops[id].pile(color) >= full_pile {
        events.push(:turned_away(id, color))
        network.turn_away(color)
      } else {
        events.push(:made(id, color, network.made[Int(color)]))
        network.make(id, color)
      }
    }
  }
}
