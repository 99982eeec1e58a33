import random
import shading { vec2 }
import ./helpers/webs { heap }
import ./scenes { Scene }

// Draws a line through the corners, with one move of the pen for each.
fn draw(edit network: Network, corners: [Vec2]) {
  var anchor = start_stroke(edit network, corners[0])
  for k in 1..corners.size {
    extend_stroke(edit network, edit anchor, corners[k - 1], corners[k])
  }

  finish_stroke(edit network, anchor, corners[corners.size - 1])
}

// Stops 0 to 3, which are about 15 apart from left to right.
fn line() -> Network {
  var network = Network()
  draw(edit network, [vec2(0, 0), vec2(44, 0)])
  network
}

fn pairs(network: Network) -> List<(StopId, StopId)> { network.links.map(link => (link.a, link.b)) }

test "a stroke leaves a chain of stops" {
  network = line()
  expect pairs(network) == [(0, 1), (1, 2), (2, 3)]
  for id, stop in network.stops { expect (stop.at - vec2(F32(id) * 15, 0)).length() < 1.5 }
}

test "a stroke joins the stops that it passes, and drawing over a link adds nothing" {
  var network = line()
  draw(edit network, [vec2(16, -15), vec2(16, 14)])
  draw(edit network, [vec2(44, 1), vec2(0, 1)])
  expect pairs(network) == [(0, 1), (1, 2), (2, 3), (4, 1), (1, 5)]
}

test "a stop that's placed is linked to its neighbors, but not across a link" {
  var network = line()
  expect settle(edit network, vec2(7, 8)) == 4
  expect settle(edit network, vec2(7, -8)) == 5
  expect pairs(network)[3..] == [(4, 0), (4, 1), (5, 0), (5, 1)]
  expect settle(edit network, vec2(31, 3)) == 2
}

test "three stops that are tapped in a row get two links, with no third hidden under them" {
  var network = Network()
  for x in [0, 10, 20] { _ = settle(edit network, vec2(F32(x), 0)) }
  expect pairs(network) == [(1, 0), (2, 1)]
}

test "a sink that's placed on a link is at one of its ends, and not under it" {
  var network = Network()
  draw(edit network, [vec2(0, 0), vec2(14, 0)])
  network.connect(1, network.add_stop(vec2(36, 0)))
  toggle_role(edit network, vec2(24, 1), :sink(:gold))
  expect pairs(network) == [(0, 1), (1, 2)] and network.stops[1].role == :sink(:gold)
}

test "a stroke that swerves round a stop lays no link over it" {
  var network = Network()
  for x in [0, 22, 11] { _ = network.add_stop(vec2(F32(x), 0)) }
  draw(edit network, [vec2(0, 0), vec2(6, 6), vec2(16, 6), vec2(22, 0)])
  expect pairs(network) == [(0, 2), (2, 1)]
}

test "a role replaces another, and is taken away if it's given twice" {
  var network = line()
  toggle_role(edit network, vec2(15, 2), :source(:gold))
  toggle_role(edit network, vec2(15, 2), :sink(:gold))
  expect network.stops[1].role == :sink(:gold)
  toggle_role(edit network, vec2(15, 2), :sink(:gold))
  expect network.stops[1].role == :plain
}

test "pouring fills the nearest pile, and no further than full" {
  var network = line()
  for _ in 0..70 { pour(edit network, vec2(28, 4), :violet) }
  pour(edit network, vec2(0, 40), :violet)
  expect network.stops.values().map(stop => stop.pile(:violet)) == [0, 0, 55, 0]
}

test "a slash cuts just the links that it crosses, even if it pauses on one" {
  var network = line()
  slash(edit network, vec2(7, 9), vec2(7, 1))
  slash(edit network, vec2(60, 9), vec2(60, -9))
  slash(edit network, vec2(22, 9), vec2(22, 0))
  slash(edit network, vec2(22, 0), vec2(22, -9))
  expect pairs(network) == [(0, 1), (2, 3)]
}

test "a snip cuts a link, or removes a stop and hands its parcels to the nearest" {
  var network = line()
  snip(edit network, vec2(22, 1))
  expect pairs(network) == [(0, 1), (2, 3)]

  network.make(3, :aqua)
  snip(edit network, vec2(44, 1))
  expect pairs(network) == [(0, 1)] and network.stops[2].pile(:aqua) == 1
}

test "a stop's parcels go to the stop that's nearest to it, wherever on it the snip was" {
  var network = Network()
  for x in [0, -14, 16] { _ = settle(edit network, vec2(F32(x), 0)) }
  network.make(0, :aqua)
  snip(edit network, vec2(each(-2, 0, 2), 0))
  expect network.stops[1].pile(:aqua) == 1 and network.stops[2].pile(:aqua) == 0
}

const stop_a = 0
const stop_b = 1
const stop_c = 2

// A, B and C are in a row, and B is nearer to C than to A. It's linked to the stops that are named.
fn b_linked_to(others: [StopId]) -> Network {
  var network = Network()
  for x in [-20, 0, 12] { _ = network.add_stop(vec2(F32(x), 0)) }
  for other in others { network.connect(stop_b, other) }
  network
}

test "a removed stop's piles go along its link, and not to a nearer sink" {
  var network = b_linked_to([stop_a])
  network.set_role(stop_c, :sink(:violet))
  heap(edit network, stop_b, :violet, 10)
  heap(edit network, stop_b, :gold, 3)
  expect snip(edit network, vec2(0, 0)) == 0
  expect network.stops[stop_a].piles() == [0, 3, 0, 10]
  expect network.stops[stop_c].piles() == [0, 0, 0, 0]
}

test "a removed stop's piles go to the nearest of the stops that it's linked to" {
  var network = b_linked_to([stop_a])
  stop_d = network.add_stop(vec2(0, 16))
  network.connect(stop_d, stop_b)
  heap(edit network, stop_b, :coral, 5)
  snip(edit network, vec2(0, 0))
  expect network.stops[stop_d].piles() == [5, 0, 0, 0]
}

test "parcels on a removed stop's links go back before its piles are handed on" {
  var network = b_linked_to([stop_a, stop_c])

  // A link carries one parcel at a time, so the aqua and the gold can't both be between A and B.
  if each(true, false) {
    heap(edit network, stop_b, :aqua, 5)
    network.serve(0, 0)
    network.make(stop_a, :gold)
    expect network.links[0].carries(:aqua)
  } else {
    network.make(stop_a, :gold)
    network.serve(0, 0)
    heap(edit network, stop_b, :aqua, 5)
    network.serve(1, 0)
    expect network.links[0].carries(:gold) and network.links[1].carries(:aqua)
  }

  snip(edit network, vec2(0, 0))
  expect network.stops[stop_c].piles() == [0, 0, 5, 0]
  expect network.stops[stop_a].piles() == [0, 1, 0, 0]
}

test "one stop takes all of a removed stop's pile, even if its own is full" {
  var network = b_linked_to([stop_a])
  for id in [stop_a, stop_b] { heap(edit network, id, :violet, 55) }
  snip(edit network, vec2(0, 0))
  expect network.stops[stop_a].pile(:violet) == 110 and network.count_out(:violet) == 110
}

test "a stop with no links hands its piles to the nearest stop, and they're counted" {
  var network = b_linked_to([])
  heap(edit network, stop_b, :coral, 4)
  heap(edit network, stop_b, :gold, 3)
  expect snip(edit network, vec2(0, 0)) == 7
  expect network.stops[stop_c].piles() == [4, 3, 0, 0]
}

test "as any web is taken apart, piles go to the nearest linked stop, or else to the nearest" (
  scene: Scene,
  seed: u32,
) {
  var network = scene.build(false), rng = random.new(seed)
  while network.stops.size > 1 {
    id = network.stops.keys()[rng.below(network.stops.size)]
    at = network.stops[id].at
    for color in Color.all { heap(edit network, id, color, rng.below(3)) }
    _ = traffic.tick(edit network, 0, edit rng)
    if not network.links.is_empty() { network.cut(rng.below(network.links.size)) }

    var expected = copy network.stops
    for link in network.links {
      if link.touches(id) and link.parcel is some(parcel) {
        expected[link.origin(parcel)].queues[Int(parcel.color)].push(parcel.trip)
      }
    }

    gone = expected.swap_remove(id) else panic("the stop was there")
    linked = expected.keys().filter(other => network.links.any(link => link.joins(id, other)))
    choices = if linked.is_empty() { expected.keys() } else { linked }
    heir = choices.min_by(other => (expected[other].at - at).length()) else panic("one is left")
    for color in Color.all { expected[heir].queues[Int(color)].extend(gone.queue(color)) }

    jumped = snip(edit network, at + vec2(F32(rng.between(-2, 2)), 0))
    expect network.stops == expected
    expect jumped == if linked.is_empty() { gone.piles().sum() } else { 0 }
  }
}

test "the last stop can't be removed" {
  var network = Network()
  _ = settle(edit network, vec2(0, 0))
  expect snip(edit network, vec2(0, 0)) fails Refusal.last_stop
}

test "a web has 160 stops at most" {
  var network = Network()
  for k in 0..160 { _ = settle(edit network, vec2(F32(k) * 30, 0)) }
  expect settle(edit network, vec2(0, 50)) fails Refusal.too_many_stops
}
