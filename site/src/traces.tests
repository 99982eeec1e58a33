import shading { vec2 }

test "a cut leaves a scar, until the link is drawn again either way round" {
  var network = Network(), traces = Traces()
  network.connect(network.add_stop(vec2(0, 0)), network.add_stop(vec2(10, 0)))
  traces.follow(network, 0.1)
  expect traces.scars.is_empty()

  network.cut(0)
  for _ in 0..100 { traces.follow(network, 1) }
  expect traces.scars == [Scar { a: 0, b: 1, age: 99 }]

  network.connect(1, 0)
  traces.follow(network, 0.1)
  expect traces.scars.is_empty()
}

test "a stop that's removed leaves no scars" {
  var network = Network(), traces = Traces()
  network.connect(network.add_stop(vec2(0, 0)), network.add_stop(vec2(10, 0)))
  traces.follow(network, 0.1)
  network.remove_stop(0, 1)
  traces.follow(network, 0.1)
  expect traces.scars.is_empty()
}

test "deliveries that come together make one ripple, which fades" {
  var network = Network(), traces = Traces()
  id = network.add_stop(vec2(3, 4))
  traces.watch(network, [:delivered(id, :gold, 1), :delivered(id, :gold, 1)])
  expect traces.ripples == [Ripple { at: vec2(3, 4), color: :gold }]
  traces.follow(network, 1)
  expect traces.ripples.is_empty()
}
