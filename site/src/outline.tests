import shading { vec2 }

// Stops in a row at these places, each linked to the one before.
fn add_line(edit network: Network, xs: [Int]) -> List<StopId> {
  var ids = List<StopId>()
  for x in xs { ids.push(network.add_stop(vec2(F32(x), 0))) }
  for k in 1..ids.size { network.connect(ids[k - 1], ids[k]) }
  ids
}

fn gold_piles(network: Network) -> List<Size> {
  network.stops.keys().sorted().map(id => network.stops[id].pile(:gold))
}

test "a removed sink comes back empty, in its place, with its links and its distances" {
  var network = Network()
  _ = add_line(edit network, [0, 10, 30])
  network.set_role(1, :sink(:aqua))
  before = Outline.of(network)
  for _ in 0..3 { network.make(1, :gold) }
  network.serve(1, 0)
  editing.snip(edit network, vec2(10, 0))

  expect before.restore(edit network) == 0 and Outline.of(network) == before
  expect network.stops[1].at == vec2(10, 0) and network.stops[1].role == :sink(:aqua)
  expect gold_piles(network) == [3, 0, 0] and network.links.all(link => link.parcel is none)
  expect network.links.size == 2 and network.hops_to_sink(2, :aqua) == 1
}

test "a link that goes puts its parcel back, and the other links keep theirs" {
  var network = Network()
  _ = add_line(edit network, [0, 10, 20])
  before = Outline.of(network)
  network.connect(0, 2)
  for index in [0, 2] {
    network.make(0, :gold)
    network.serve(index, 0)
  }

  before.restore(edit network)
  expect network.links.map(link => link.carries(:gold)) == [true, false]
  expect gold_piles(network) == [1, 0, 0]
}

test "a line's parcels leave along it, whichever way it was drawn, and not for a nearer sink" {
  var network = Network()
  (home, sink) = (network.add_stop(vec2(0, 0)), network.add_stop(vec2(45, 9)))
  network.set_role(sink, :sink(:gold))
  before = Outline.of(network)
  line = add_line(edit network, each([20, 35, 45], [45, 35, 20]))
  network.connect(home, line.first_where(id => network.stops[id].at.x == 20) else panic("drawn"))
  for id in line { network.make(id, :gold) }

  expect before.restore(edit network) == 0 and gold_piles(network) == [3, 0]
}

test "a bridge's parcels leave by the end that's fewer links away" {
  var network = Network()
  (left, right) = (network.add_stop(vec2(0, 0)), network.add_stop(vec2(80, 0)))
  before = Outline.of(network)
  line = add_line(edit network, [15, 30, 50, 65])
  network.connect(left, line[0])
  network.connect(line[3], right)
  for k, id in line {
    for _ in 0..=k { network.make(id, :gold) }
  }

  expect before.restore(edit network) == 0 and gold_piles(network) == [1 + 2, 3 + 4]
}

test "a line with no link to the rest hands its parcels across the narrowest gap, counted once" {
  var network = Network()
  for x in [-40, 50] { _ = network.add_stop(vec2(F32(x), 0)) }
  before = Outline.of(network)
  for id in add_line(edit network, each([-15, 0, 15, 30], [30, 15, 0, -15])) {
    network.make(id, :gold)
  }

  network.make(2, :gold)
  network.serve(0, 0)
  expect before.restore(edit network) == 5 and gold_piles(network) == [0, 5]
}

test "a web is only left blank once no parcel is out, and its ledger and clock go on" {
  var network = Network()
  blank = Outline.of(network)
  _ = add_line(edit network, [0, 10])
  network.set_role(1, :sink(:gold))
  network.make(0, :gold)
  for _ in 0..25 {
    untouched = copy network
    expect blank.restore(edit network) fails NoStopLeft {}
    expect network == untouched

    // The parcel is on its first pile, then on the link, and then on the sink's pile.
    if network.now == 0 { network.serve(0, 0) }
    network.begin_tick()
    _ = network.advance(0)
  }

  expect network.deliver(1) == 1
  blank.restore(edit network)
  expect network.stops.is_empty() and network.links.is_empty()
  expect (network.made.sum(), network.delivered.sum(), network.now) == (1, 1, 25)
}
