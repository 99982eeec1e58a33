import shading { vec2 }

test "a profile averages the piles at each distance, and stands them on the hint" {
  // Stop 0 is the sink, 1 and 2 are beside it, 3 is beyond 2, and 4 is cut off.
  var network = Network(), terrain = Terrain()
  for k, pile in [0, 2, 5, 9, 30] {
    id = network.add_stop(vec2(F32(k) * 15, 0))
    for _ in 0..pile { network.make(id, :aqua) }
  }

  for (a, b) in [(0, 1), (0, 2), (2, 3)] { network.connect(a, b) }
  network.set_role(0, :sink(:aqua))
  network.hint = 15
  terrain.follow(network, 1000)

  seen = of(network, terrain, :aqua)
  expect seen.tiers.map(tier => (tier.ground, tier.top)) == [(0.0, 0.0), (1.5, 5.0), (3.0, 12.0)]
  expect ceiling([seen]) == 15
  expect of(network, terrain, :gold).tiers.is_empty() and ceiling([]) == 5
}
