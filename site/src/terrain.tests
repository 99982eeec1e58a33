import shading { vec2 }
import ./scenes { Scene }

fn settled(network: Network) -> Terrain {
  var terrain = Terrain()
  for _ in 0..60 { terrain.follow(network, 1) }
  terrain
}

test "each hill passes through the top of every pile of its color" {
  var network = Scene.meadow.build(false)
  for id in network.stops.keys() {
    for _ in 0..id % 7 { network.make(id, :gold) }
    for _ in 0..id / 20 { network.make(id, :violet) }
  }

  terrain = settled(network)
  for id, stop in network.stops {
    expected = vec4(0, F32(id % 7), 0, F32(id / 20))
    expect (height_at(terrain.mounds.values(), stop.at) - expected).length() < 0.05
  }

  // The meadow has 65 stops.
  expect (terrain.peaks() - vec4(0, 6, 0, 3)).length() < 0.05
}

test "a stop that's removed takes its hill with it" {
  var network = Network()
  (near, far) = (network.add_stop(vec2(0, 0)), network.add_stop(vec2(80, 0)))
  network.make(near, :coral)
  var terrain = settled(network)
  network.remove_stop(near, far)
  terrain.follow(network, 1)
  expect height_at(terrain.mounds.values(), vec2(0, 0)) == Vec4.zero()
}

test "a mound's tilt is the slope of its height" {
  (mound, at) = (Mound { at: vec2(3, 4) }, vec2(12, -2))
  rise = mound.share_at(at + vec2(0.1, 0)) - mound.share_at(at - vec2(0.1, 0))
  expect (rise / 0.2 - mound.tilt_at(at).x).abs() < 0.001
}
