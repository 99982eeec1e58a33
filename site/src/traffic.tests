import shading { vec2 }
import ./parts { Role }
import ./slope { Hint }

// A square grid of stops, numbered in rows, with a coral source and sink at opposite corners.
fn grid(side: Int) -> Network {
  var network = Network()
  for k in 0..side * side {
    id = network.add_stop(vec2(F32(k % side), F32(k / side)))
    if k % side > 0 { network.connect(id - 1, id) }
    if k >= side { network.connect(id - side, id) }
  }

  network.set_role(0, :source(:coral))
  network.set_role(side * side - 1, :sink(:coral))
  network
}

// Returns how many links were crossed.
fn run(edit network: Network, seconds: Int) -> Int {
  var rng = random.new(1), crossings = 0
  for _ in 0..seconds * ticks_per_second {
    crossings += tick(edit network, 240, edit rng).count(event => event is :landed(_, _))
  }

  crossings
}

test "with no hint, piles form a slope that delivers nearly all that's made" {
  var network = grid(4)
  _ = run(edit network, 60)
  (made, delivered) = (network.made[0], network.delivered[0])
  _ = run(edit network, 30)
  expect 90 < network.made[0] - made < 150
  expect (network.delivered[0] - delivered) * 10 > (network.made[0] - made) * 8
  expect network.stops[0].pile(:coral) > network.stops[10].pile(:coral)
}

test "a hint means fewer parcels out, and fewer crossings for each delivery" {
  var blind = grid(5), hinted = grid(5)
  hinted.hint = 20
  (blind_crossings, hinted_crossings) = (run(edit blind, 60), run(edit hinted, 60))
  expect hinted.count_out(:coral) * 2 < blind.count_out(:coral)
  expect hinted_crossings / hinted.delivered[0] < 10 and blind_crossings / blind.delivered[0] > 20
}

test "a source that's cut off fills up and waits" {
  var network = grid(2)
  while not network.links.is_empty() { network.cut(0) }
  _ = run(edit network, 30)
  expect network.made[0] == 55 and network.stops[0].pile(:coral) == 55
}

test "when two links want one parcel, the steeper gets it" (seed: u8) {
  // Stop 1 is on the short way to the sink, and with its link to stop 3 cut, stop 2 is a dead end.
  var network = grid(2), rng = random.new(seed)
  network.cut(2)
  network.hint = 5
  network.set_role(0, :plain)
  network.make(0, :coral)
  [:left(link, parcel)] = tick(edit network, 240, edit rng) else panic("one parcel should leave")
  expect link.target(parcel) == 1
}

type Edit =
  | add
  | connect(u8, u8)
  | cut(u8)
  | remove(u8, u8)
  | set_role(u8, Role)
  | pour(u8, Color)
  | set_hint(Hint)

// The plain distances below are slow, so a run is kept short.
type Edits = List<Edit> where it.size <= 24

fn apply(edit network: Network, change: Edit) {
  ids = network.stops.keys()
  match change {
    :add => _ = network.add_stop(vec2(0, 0))
    :connect(a, b) => network.connect(pick(ids, a), pick(ids, b))
    :cut(k) => if not network.links.is_empty() { network.cut(k % network.links.size) }
    :remove(a, b) => if pick(ids, a) != pick(ids, b) {
      network.remove_stop(pick(ids, a), pick(ids, b))
    }
    :set_role(a, role) => network.set_role(pick(ids, a), role)
    :pour(a, color) => for _ in 0..5 { network.make(pick(ids, a), color) }
    :set_hint(hint) => network.hint = hint
  }
}

fn pick(ids: [StopId], number: u8) -> StopId { ids[number % ids.size] }

// A slow way to find a distance: widen a circle around the stop until it holds a sink.
fn plain_distance(network: Network, from: StopId, color: Color) -> Size? {
  var circle: List<StopId> = [from]
  for hops in 0..network.stops.size {
    if circle.any(id => network.stops[id].role == :sink(color)) { return hops }
    circle = network.stops.keys().filter(
      id => circle.any(near => near == id or network.links.any(link => link.joins(near, id)))
    )
  }

  none
}

test "after any edits, the hint goes by the true distances" (changes: Edits) {
  var network = grid(3)
  for change in changes { apply(edit network, change) }
  for id, _ in network.stops {
    for color in Color.all {
      expect network.hops_to_sink(id, color) == plain_distance(network, id, color)
      expect network.end(id).hops[Int(color)] == (plain_distance(network, id, color) else 0)
    }
  }
}

test "every free link gets its turn, and sinks are empty, whatever is edited" (
  changes: List<Edit>,
) {
  var network = grid(3), rng = random.new(1)
  for change in changes {
    apply(edit network, change)
    for _ in 0..10 {
      before = copy network
      events = tick(edit network, 240, edit rng)
      for index, link in before.links {
        if link.parcel is not none or events.any(event => disturbs(event, link)) { continue }
        best = slope.steepest(before.end(link.a), before.end(link.b), before.hint, :coral)
        expect (network.links[index].parcel is not none) == (best?.has_parcel == true)
      }

      for _, stop in network.stops {
        if stop.role is :sink(color) { expect stop.pile(color) == 0 }
      }
    }
  }
}

// Whether anything but the link itself changed a pile at one of its ends.
fn disturbs(event: Event, link: Link) -> Bool {
  match event {
    :made(at, _) | :delivered(at, _, _) => link.touches(at)
    :landed(other, parcel) => link.touches(other.target(parcel))
    :left(other, parcel) => not link.joins(other.a, other.b) and link.touches(other.origin(parcel))
  }
}
