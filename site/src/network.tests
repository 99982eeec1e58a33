import ./helpers/webs { linked_pair }

test "a parcel is still out while it crosses, and lands after 24 ticks" {
  var network = linked_pair()
  network.make(1, :gold)
  network.serve(0, 0)
  for _ in 0..23 {
    network.begin_tick()
    expect network.advance(0) is none
  }

  expect network.stops.values().map(stop => stop.pile(:gold)) == [0, 0]
  expect network.count_out(:gold) == 1

  network.begin_tick()
  expect network.advance(0)?.color == :gold
  expect network.stops.values().map(stop => stop.pile(:gold)) == [1, 0]
}

test "a sink takes its own color, and leaves the others" {
  var network = linked_pair()
  for color in [Color.aqua, :aqua, :coral] { network.make(0, color) }
  network.set_role(0, :sink(:aqua))
  expect network.deliver(0) == 2
  expect network.stops[0].piles() == [1, 0, 0, 0] and network.delivered == [0, 0, 2, 0]
}

test "two stops are linked once at most, and no stop is linked to itself" {
  var network = linked_pair()
  expect not network.connect(1, 0) and not network.connect(0, 1) and not network.connect(0, 0)
  expect network.links.size == 1
}

test "cutting a link sends its parcel back" {
  var network = linked_pair()
  network.make(1, :violet)
  network.serve(0, 0)
  network.cut(0)
  expect network.links.is_empty() and network.stops[1].pile(:violet) == 1
}

test "a stop that's removed hands on its piles, and the parcel that was leaving it" {
  var network = linked_pair()
  for color in [Color.coral, :coral, :gold] { network.make(0, color) }
  network.serve(0, 0)
  network.remove_stop(0, 1)
  expect network.links.is_empty() and network.stops.keys() == [1]
  expect network.stops[1].piles() == [2, 1, 0, 0]
}

test "an emptied network keeps its shape, its roles and its hint" {
  var network = linked_pair()
  network.hint = 7
  network.set_role(1, :sink(:gold))
  fresh = copy network
  network.make(0, :gold)
  network.make(0, :gold)
  network.serve(0, 0)
  network.begin_tick()
  expect network.emptied() == fresh
}

fn numbers_at(network: Network, id: StopId) -> List<Size> {
  network.stops[id].queue(:gold).map(trip => trip.number)
}

test "the parcel that has waited longest leaves first, and a cut puts it at the back" {
  var network = linked_pair()
  for _ in 0..3 { network.make(0, :gold) }
  network.serve(0, 0)
  expect numbers_at(network, 0) == [1, 2]

  network.begin_tick()
  expect network.advance(0) is none
  network.cut(0)
  expect numbers_at(network, 0) == [1, 2, 0]
  expect network.stops[0].queue(:gold)[2] == Trip { number: 0, began: 0, links: 0 }
}

test "a removed stop's parcels join the back of their new pile, in order" {
  var network = linked_pair()
  for id in [0, 1, 0, 0] { network.make(id, :gold) }
  network.serve(0, 0)
  network.remove_stop(0, 1)
  expect numbers_at(network, 1) == [1, 2, 3, 0]
}

test "a delivery adds up each parcel's own time and links" {
  var network = linked_pair()
  network.make(0, :gold)
  network.serve(0, 0)
  for _ in 0..24 {
    network.begin_tick()
    _ = network.advance(0)
  }

  network.make(1, :gold)
  for _ in 0..5 { network.begin_tick() }
  network.set_role(1, :sink(:gold))
  expect network.deliver(1) == 2
  expect network.trip_ticks == [0, 29 + 5, 0, 0] and network.trip_links == [0, 1, 0, 0]
}
