import shading { vec2 }
import ./helpers/webs { linked_pair }

test "a cut leaves a scar, until the link is drawn again either way round" {
  var network = linked_pair(), traces = Traces()
  traces.follow(network, 0.1)
  expect traces.scars.is_empty()

  network.cut(0)
  for _ in 0..100 { traces.follow(network, 1) }
  expect traces.scars == [Scar { a: 0, b: 1, age: 99 }]

  network.connect(1, 0)
  traces.follow(network, 0.1)
  expect traces.scars.is_empty()
}

test "a stop that's removed leaves no scars" {
  var network = linked_pair(), traces = Traces()
  traces.follow(network, 0.1)
  network.remove_stop(0, 1)
  traces.follow(network, 0.1)
  expect traces.scars.is_empty()
}

test "deliveries that come together make one ripple, which fades" {
  var network = Network(), traces = Traces()
  id = network.add_stop(vec2(3, 4))
  traces.watch(network, [:delivered(id, :gold, 1), :delivered(id, :gold, 1)])
  expect traces.ripples == [Ripple { at: vec2(3, 4), color: :gold }]
  traces.follow(network, 1)
  expect traces.ripples.is_empty()
}

// A gold source, which has just turned a parcel away.
fn barred() -> (Network, Traces) {
  var network = Network(), traces = Traces()
  for x in [0, 10] { _ = network.add_stop(vec2(F32(x), 0)) }
  network.set_role(0, :source(:gold))
  traces.watch(network, [:turned_away(0, :gold)])
  (network, traces)
}

test "a source is barred for 180 ticks after turning a parcel away, however long they take" {
  var (network, traces) = barred()
  for _ in 0..179 { network.begin_tick() }
  traces.follow(network, 100)
  expect traces.bars.keys() == [(0, :gold)]

  network.begin_tick()
  traces.follow(network, 0)
  expect traces.bars.is_empty()
}

test "a bar goes with its source" {
  var (network, traces) = barred()
  match each(0..3) {
    0 => network.set_role(0, :plain)
    1 => network.set_role(0, :source(:aqua))
    else => network.remove_stop(0, 1)
  }

  traces.follow(network, 0)
  expect traces.bars.is_empty()
}
