test "every source in a scene can reach a sink of its color" (scene: Scene) {
  network = scene.build(false)
  for id, stop in network.stops {
    if stop.role is :source(color) { expect network.hops_to_sink(id, color) is not none }
  }
}

test "the meadow has a source and a sink of three colors" {
  roles =
    Scene.meadow.build(false).stops.values().map(stop => stop.role).filter(role => role != :plain)
  expect roles
    == [:source(:gold), :source(:coral), :sink(:coral), :sink(:aqua), :source(:aqua), :sink(:gold)]
}

test "every scene is in one piece, and fits its board" (scene: Scene, is_upright: Bool) {
  var network = scene.build(is_upright)
  if scene == :blank { return }
  network.set_role(0, :sink(:coral))
  room = if is_upright { vec2(60, 80) } else { vec2(80, 60) }
  for id, stop in network.stops {
    expect network.hops_to_sink(id, :coral) is not none
    expect stop.at.abs().max(room) == room
  }
}
