import shading { vec2 }

// Two linked stops, whose ids are 0 and 1.
fn pair() -> Network {
  var network = Network()
  network.connect(network.add_stop(vec2(0, 0)), network.add_stop(vec2(10, 0)))
  network
}

test "a parcel is still out while it crosses, and lands after 24 ticks" {
  var network = pair()
  network.make(1, :gold)
  network.serve(0, 0)
  for _ in 0..23 { expect network.advance(0) is none }
  expect network.stops.values().map(stop => stop.pile(:gold)) == [0, 0]
  expect network.count_out(:gold) == 1

  expect network.advance(0)?.color == :gold
  expect network.stops.values().map(stop => stop.pile(:gold)) == [1, 0]
}

test "a sink takes its own color, and leaves the others" {
  var network = pair()
  for color in [Color.aqua, :aqua, :coral] { network.make(0, color) }
  network.set_role(0, :sink(:aqua))
  expect network.deliver(0) == 2
  expect network.stops[0].piles == [1, 0, 0, 0] and network.delivered == [0, 0, 2, 0]
}

test "two stops are linked once at most, and no stop is linked to itself" {
  var network = pair()
  expect not network.connect(1, 0) and not network.connect(0, 1) and not network.connect(0, 0)
  expect network.links.size == 1
}

test "cutting a link sends its parcel back" {
  var network = pair()
  network.make(1, :violet)
  network.serve(0, 0)
  network.cut(0)
  expect network.links.is_empty() and network.stops[1].pile(:violet) == 1
}

test "a stop that's removed hands on its piles, and the parcel that was leaving it" {
  var network = pair()
  for color in [Color.coral, :coral, :gold] { network.make(0, color) }
  network.serve(0, 0)
  network.remove_stop(0, 1)
  expect network.links.is_empty() and network.stops.keys() == [1]
  expect network.stops[1].piles == [2, 1, 0, 0]
}

test "an emptied network keeps its shape, its roles and its hint" {
  var network = pair()
  network.hint = 7
  network.set_role(1, :sink(:gold))
  fresh = copy network
  network.make(0, :gold)
  network.make(0, :gold)
  network.serve(0, 0)
  expect network.emptied() == fresh
}
