// Returns how many parcels were made and how many were delivered.
fn run_minutes(edit world: World, minutes: Int) -> (Int, Int) {
  (made, delivered) = (world.network.made.sum(), world.network.delivered.sum())
  for _ in 0..minutes * 6 { world.run(10.0) }
  (world.network.made.sum() - made, world.network.delivered.sum() - delivered)
}

test "with no hint, every scene comes to deliver what it makes" {
  set_time_limit(120s)

  var world = World(each(Scene.meadow, :roads, :bridges, :ring, :maze))
  _ = run_minutes(edit world, 5)
  (made, delivered) = run_minutes(edit world, 2)
  expect delivered * 10 > made * 9 and made * 10 > world.supply * 2 * 8
}

test "the two roads both come into use" {
  var world = World(:roads)
  _ = run_minutes(edit world, 3)
  expect world.network.links.all(link => world.currents.along(link, :violet).abs() > 0.2)
}
