// The last part of a tick, in which the free links take their turns.
import random { Rng }
import ./colors { Color }
import ./events { Event }
import ./network { Network, same_stops }
import ./parts { Link, Parcel, StopId, crossing_spread, crossing_ticks }
import ./slope { Luck, contends }

// A free link, by its place in the network's list.
data Turn { index: Size, pull: Int }

// Several links may want the same parcel, so the steepest goes first. Equals go in a random order,
// which keeps the order that links were drawn in from steering anything.
pub fn serve_links(edit network: Network, edit rng: Rng, edit events: List<Event>) {
  claim only_set_out(network, old network)
  claim every link in network.links { link.parcel is not none or is_resting(network, link) }
  claim keeps_time(network.links, old network.links, old events)

  var turns = List<Turn>()
  for index, link in network.links {
    invariant every turn in turns { turn.index < index and is_current(network, turn) }
    invariant are_distinct(turns)
    invariant every k in 0..index {
      network.links[k].parcel is not none or any turn in turns { turn.index == k }
    }

    if link.parcel is none { turns.push(Turn { index, pull: pull_on(network, link) }) }
  }

  rng.shuffle(edit turns)
  while turns.find_max_by(turn => turn.pull) is some(first) and turns[first].pull > 0 {
    invariant only_set_out(network, old network)
    invariant keeps_time(network.links, old network.links, old events)
    invariant no_new_landings(events, old events)
    invariant every turn in turns { is_current(network, turn) }
    invariant are_distinct(turns) and are_complete(network, turns)

    index = turns.remove(first).index

    // Without this step, the proof takes a long search.
    prove every k, link in network.links {
      k == index or link.parcel is not none or any turn in turns { turn.index == k }
    }

    parcel = take_turn(edit network, index, landed_from(network.links[index], events), edit rng)
    link = network.links[index]
    events.push(:left(link, parcel))
    look_again(network, link.origin(parcel), edit turns)
  }
}

// The parcel that this link has set down in this tick, if any.
fn landed_from(link: Link, events: [Event]) -> Parcel? {
  claim if result is some(parcel) {
    any event in events {
      event is :landed(crossed, landed) and crossed.joins(link.a, link.b) and landed == parcel
    }
  }

  for event in events {
    if event is :landed(crossed, parcel) and crossed.joins(link.a, link.b) { return parcel }
  }

  none
}

fn take_turn(edit network: Network, index: Size, landed: Parcel?, edit rng: Rng) -> Parcel {
  proved require index < network.links.size and network.links[index].parcel is none
  proved require pull_on(network, network.links[index]) > 0

  // No free link is steeper than this one, as the piles are now.
  proved require every link in network.links {
    if link.parcel is none {
      pull_on(network, link) <= pull_on(network, network.links[index])
    }
  }

  claim only_set_out(network, old network)
  claim network.links[index].parcel == result
  claim result.ticks == 24 or goes_back(result, landed)
  claim every k, link in old network.links { k == index or network.links[k] == link }
  claim every link in old network.links {
    link.touches(network.links[index].origin(result))
      or pull_on(network, link) == pull_on(old network, link)
  }

  // Links that shared a throw would not be fair, since what one takes changes the next one's tie.
  claim before Network.serve(_, served, luck) {
    served == index and last Rng.below(_, faces) returned luck and faces == 12
  }

  claim Network.serve.calls.size == 1

  uneven = crossing_ticks + rng.between(-crossing_spread, crossing_spread)
  throw = rng.below(slope.die_faces)
  is_back = takes_back(network, network.links[index], throw, landed)
  network.serve(index, throw, ticks: if is_back { uneven } else { crossing_ticks })

  // The panic can't happen, since `serve` carries what `steepest` chose.
  prove network.links[index].parcel is not none
  network.links[index].parcel else panic("a link that pulls has a parcel to carry")
}

// Whether the link is about to carry the color that it has just landed back the way it came.
fn takes_back(network: Network, link: Link, luck: Luck, landed: Parcel?) -> Bool {
  parcel = landed else return false
  choice = slope.steepest(network.end(link.a), network.end(link.b), network.hint, luck)
  choice is some(best) and best.color == parcel.color and best.is_forward != parcel.is_forward
}

// A pile at this stop has shrunk, which its links can see.
fn look_again(network: Network, at: StopId, edit turns: List<Turn>) {
  proved require every turn in turns { turn.index < network.links.size }
  claim turns.size == (old turns).size
  claim every k, turn in old turns {
    link = network.links[turn.index]
    turns[k].index == turn.index
      and turns[k].pull == if link.touches(at) { pull_on(network, link) } else { turn.pull }
  }

  for edit turn in turns {
    link = network.links[turn.index]
    if link.touches(at) { turn.pull = pull_on(network, link) }
  }
}

fn pull_on(network: Network, link: Link) -> Int {
  require network.stops.has(link.a) and network.stops.has(link.b)
  claim never panics

  slope.pull(network.end(link.a), network.end(link.b), network.hint)
}

// ## What the claims mean

// No color that has the largest difference has a parcel to send.
pub spec fn is_resting(network: Network, link: Link) -> Bool {
  every color: Color {
    not contends(color, network.end(link.a), network.end(link.b), network.hint)
  }
}

// How many parcels of this color have just set out from this stop.
pub spec fn leaving(links: [Link], at: StopId, color: Color) -> Int {
  links.count(
    link => link.parcel is some(parcel)
      and parcel.progress == 0
      and parcel.color == color
      and link.origin(parcel) == at
  )
}

// The link is as it was, or else it was free, and has just picked up a parcel.
pub spec fn may_have_loaded(now: Link, before: Link) -> Bool {
  now == before or (before == Link { ..now, parcel: none } and now.parcel?.progress == 0)
}

// Parcels have gone from their piles onto free links, and nothing else has changed.
pub spec fn only_set_out(now: Network, before: Network) -> Bool {
  same_stops(now, before)
    and now.made == before.made
    and now.delivered == before.delivered
    and now.links.size == before.links.size
    and (every k, link in before.links { may_have_loaded(now.links[k], link) })
    and every id, stop in before.stops {
      every color: Color {
        now.stops[id].pile(color) + leaving(now.links, id, color)
          == stop.pile(color) + leaving(before.links, id, color)
      }
    }
}

// The parcel is of the same color as the one that landed, and is going the other way.
pub spec fn goes_back(parcel: Parcel, landed: Parcel?) -> Bool {
  landed?.color == parcel.color and landed?.is_forward != parcel.is_forward
}

// Each parcel that has set out takes 24 ticks, unless it goes back on a landing of its own link's.
spec fn keeps_time(now: [Link], before: [Link], events: [Event]) -> Bool {
  now.size == before.size and every k, link in before {
    if link.parcel is none and now[k].parcel is some(parcel) {
      parcel.ticks == 24 or any event in events {
        event is :landed(crossed, landed)
          and crossed.joins(link.a, link.b)
          and goes_back(parcel, landed)
      }
    }
  }
}

pub spec fn no_new_landings(now: [Event], before: [Event]) -> Bool {
  every event in now { event is not :landed(_, _) or before.has(event) }
}

// The turn is a free link's, and its pull is up to date.
spec fn is_current(network: Network, turn: Turn) -> Bool {
  turn.index < network.links.size
    and network.links[turn.index].parcel is none
    and turn.pull == pull_on(network, network.links[turn.index])
}

spec fn are_distinct(turns: [Turn]) -> Bool {
  every later in 0..turns.size {
    every earlier in 0..later { turns[earlier].index != turns[later].index }
  }
}

// Every free link has a turn to come.
spec fn are_complete(network: Network, turns: [Turn]) -> Bool {
  every k, link in network.links {
    link.parcel is not none or any turn in turns { turn.index == k }
  }
}
