import shading { vec2 }

// Two linked stops, whose ids are 0 and 1.
fn pair() -> Network {
  var network = Network()
  network.connect(network.add_stop(vec2(0, 0)), network.add_stop(vec2(10, 0)))
  network
}

test "a parcel is still out while it crosses, and lands after 24 ticks" {
  var network = pair()
  network.make(1, :gold)
  network.serve(0, :coral)
  for _ in 0..23 { expect network.advance(0) is none }
  expect network.stops.values().map(stop => stop.pile(:gold)) == [0, 0]
  expect network.count_out(:gold) == 1

  expect network.advance(0)?.color == :gold
  expect network.stops.values().map(stop => stop.pile(:gold)) == [1, 0]
}

test "a sink takes its own color, and leaves the others" {
  var network = pair()
  for color in [Color.aqua, :aqua, :coral] { network.make(0, color) }
  network.set_role(0, :sink(:aqua))
  expect network.deliver(0) == 2
  expect network.stops[0].piles == [1, 0, 0, 0] and network.delivered == [0, 0, 2, 0]
}

test "two stops are linked once at most, and no stop is linked to itself" {
  var network = pair()
  expect not network.connect(1, 0) and not network.connect(0, 1) and not network.connect(0, 0)
  expect network.links.size == 1
}
