import math { tau }
import random { Rng }
import shading { direction, vec2 }
import ./editing
import ./geometry { span, stops_by_distance }
import ./helpers/webs { place_of }
import ./scenes { Scene }
import ./world { World }

// A link and a half, by the links that Draw lays.
const near: F32 = 22.5

fn settled(network: Network) -> Terrain {
  var terrain = Terrain()
  for _ in 0..60 { terrain.follow(network, 1) }
  terrain
}

// What's below the ground isn't drawn.
fn height_of(terrain: Terrain, color: Color, at: Vec2) -> F32 {
  max(height_at(terrain.mounds.values(), terrain.limits, at).component(Int(color)), 0)
}

// The hill is as tall as the pile at its stop, and nothing at the others. Whichever way one walks
// from there it never rises again, and its last step, at half a parcel, is near the stop.
fn expect_one_hill(terrain: Terrain, color: Color, summit: Vec2, pile: F32) {
  for _, mound in terrain.mounds {
    expected = if mound.at == summit { pile } else { 0 }
    expect (height_of(terrain, color, mound.at) - expected).abs() < 0.05
  }

  for turn in 0..48 {
    var lowest = pile
    for distance in 1..70 {
      height = height_of(terrain, color, summit + direction(F32(turn) * tau / 48) * F32(distance))
      expect height < lowest + 0.05 and (F32(distance) <= near or height < 0.5)
      lowest = min(lowest, height)
    }
  }
}

test "each hill passes through the top of every pile of its color" {
  var network = Scene.meadow.build(false)
  for id in network.stops.keys() {
    for _ in 0..id % 7 { network.make(id, :gold) }
    for _ in 0..id / 20 { network.make(id, :violet) }
  }

  terrain = settled(network)
  for id, stop in network.stops {
    expected = vec4(0, F32(id % 7), 0, F32(id / 20))
    expect (height_at(terrain.mounds.values(), terrain.limits, stop.at) - expected).length() < 0.05
  }

  // The meadow has 65 stops.
  expect (terrain.peaks() - vec4(0, 6, 0, 3)).length() < 0.05
}

test "a heap in the middle of the meadow makes one hill" {
  var network = Scene.meadow.build(false)
  middle = stops_by_distance(network, vec2(0, 0))[0]
  for _ in 0..55 { network.make(middle, :violet) }
  expect_one_hill(settled(network), :violet, network.stops[middle].at, 55)
}

test "a source that's cut off makes one hill" {
  var world = World(:meadow)
  for _ in 0..80 { world.run(0.25) }
  world.start_again()
  at = place_of(:meadow, :source(:gold))
  source = stops_by_distance(world.network, at)[0]
  while world.network.links.find_where(link => link.touches(source)) is some(index) {
    world.network.cut(index)
  }

  for _ in 0..160 { world.run(0.25) }
  gold = Int(Color.gold)
  expect (world.network.made[gold], world.network.delivered[gold]) == (55, 0)
  expect world.network.count_out(:gold) == 55
  expect_one_hill(world.terrain, :gold, at, 55)
}

test "a heap in the largest web, with its stops close together, makes one hill" {
  var network = Network()
  for k in 0..160 {
    _ = editing.settle(edit network, vec2(F32(k % 15 - 7), F32(k / 15 - 5)) * 10.5)
  }

  for _ in 0..55 { editing.pour(edit network, vec2(0, 0), :gold) }
  expect network.stops.size == 160
  expect_one_hill(settled(network), :gold, vec2(0, 0), 55)
}

test "in the running meadow, each hill slopes from source to sink, unbroken between stops" {
  var world = World(:meadow)
  for _ in 0..240 { world.run(0.25) }
  for color in [Color.coral, :gold, :aqua] {
    for _, mound in world.terrain.mounds {
      average = mound.level.component(Int(color))
      expect (height_of(world.terrain, color, mound.at) - average).abs() < 0.05
    }

    (source, sink) = (place_of(:meadow, :source(color)), place_of(:meadow, :sink(color)))
    way = [source, source.mix(sink, 0.5), sink].map(at => height_of(world.terrain, color, at))
    expect way[0] > way[1] + 1 and way[1] > 1 and way[2] < 0.05

    for link in world.network.links {
      (a, b) = span(world.network, link)
      lower = min(height_of(world.terrain, color, a), height_of(world.terrain, color, b))
      expect height_of(world.terrain, color, a.mix(b, 0.5)) > lower - 0.5
    }
  }
}

test "a stop that's removed takes its hill with it" {
  var network = Network()
  (here, far) = (network.add_stop(vec2(0, 0)), network.add_stop(vec2(80, 0)))
  network.make(here, :coral)
  var terrain = settled(network)
  network.remove_stop(here, far)
  terrain.follow(network, 1)
  expect height_at(terrain.mounds.values(), terrain.limits, vec2(0, 0)) == Vec4.zero()
}

test "an even ramp of piles makes an even hillside, with no ledge at each stop" {
  var network = Network()
  for k in 0..49 {
    id = network.add_stop(vec2(F32(k % 7), F32(k / 7)) * 15)
    for _ in 0..k % 7 + k / 7 { network.make(id, :aqua) }
  }

  terrain = settled(network)
  for x in 30..=60 {
    for y in 30..=60 {
      expect (height_of(terrain, :aqua, vec2(F32(x), F32(y))) - F32(x + y) / 15).abs() < 0.03
    }
  }
}

test "a hill takes a few seconds to rise and to sink, at any frame rate" {
  frames = each(4, 60)
  var network = Network(), terrain = Terrain()
  id = network.add_stop(vec2(0, 0))
  for _ in 0..40 { network.make(id, :gold) }
  for _ in 0..2 * frames { terrain.follow(network, 1 / F32(frames)) }
  expect 21 < height_of(terrain, :gold, vec2(0, 0)) < 23

  for _ in 0..15 * frames { terrain.follow(network.emptied(), 1 / F32(frames)) }
  expect height_of(terrain, :gold, vec2(0, 0)) < 0.5
}

test "the hills show the piles alone, whatever the hint and the links" {
  var network = Scene.meadow.build(false)
  for id in network.stops.keys() {
    for _ in 0..id % 5 { network.make(id, :gold) }
  }

  plain = settled(network)
  network.hint = 20
  expect settled(network) == plain
  while not network.links.is_empty() { network.cut(0) }
  expect settled(network) == plain
}

test "a hill spans a link of the usual length, and dips to the ground along one three times that" {
  (length, least, most) = each((F32(15), F32(54), F32(55)), (45, 0, 0))
  var network = Network()
  for x in [0, length] {
    id = network.add_stop(vec2(x, 0))
    for _ in 0..55 { network.make(id, :aqua) }
  }

  network.connect(0, 1)
  expect least <= height_of(settled(network), :aqua, vec2(length / 2, 0)).round() <= most
}

// ## Any web

type Taps = Int where 1 <= it <= 60

fn anywhere(edit rng: Rng, within: F32) -> Vec2 {
  vec2(F32(rng.float() * 2.0 - 1.0), F32(rng.float() * 2.0 - 1.0)) * within
}

// What tapping at random with Draw leaves, from a lone stop to stops as close as they can be.
fn tapped_web(taps: Taps, edit rng: Rng) -> Network {
  var network = Network()
  for _ in 0..taps { _ = editing.settle(edit network, anywhere(edit rng, 35)) }
  network
}

// Each color is hard in its own way: a few heaps, a ragged field, a plateau with holes and a ramp.
fn heaped_terrain(taps: Taps, edit rng: Rng) -> Terrain {
  var network = tapped_web(taps, edit rng)
  for id in network.stops.keys() {
    ramp = (network.stops[id].at.x * 1.5).to_int_clamped(0, 55)
    piles = [
      if rng.chance(0.1) { 55 } else { 0 },
      rng.below(56),
      if rng.chance(0.8) { 55 } else { 0 },
      ramp,
    ]
    for color in Color.all {
      for _ in 0..piles[Int(color)] { network.make(id, color) }
    }
  }

  settled(network)
}

test "on any web, one pile makes one hill" (seed: u32, taps: Taps, color: Color) {
  var rng = random.new(seed), network = tapped_web(taps, edit rng)
  pile = rng.between(1, 55)
  for _ in 0..pile { network.make(0, color) }
  expect_one_hill(settled(network), color, network.stops[0].at, F32(pile))
}

test "on any web, no step shows far from a pile, or two above the tallest that's near" (
  seed: u32,
  taps: Taps,
) {
  var rng = random.new(seed)
  terrain = heaped_terrain(taps, edit rng)
  for _ in 0..400 {
    at = anywhere(edit rng, 65)
    nearby = terrain.mounds.values().filter(mound => (mound.at - at).length() <= near)
    for color in Color.all {
      tallest = nearby.map(mound => mound.level.component(Int(color))).max() else 0
      steps = height_of(terrain, color, at).round()
      expect steps <= if tallest == 0 { 0 } else { tallest + 1 }
    }
  }
}

test "on any web, the hills pass through the piles, and have no crease or seam" (
  seed: u32,
  taps: Taps,
  color: Color,
) {
  var rng = random.new(seed)
  terrain = heaped_terrain(taps, edit rng)
  for _, mound in terrain.mounds {
    expect (height_of(terrain, color, mound.at) - mound.level.component(Int(color))).abs() < 0.05
  }

  // This walks through a stop and out of the web. At a crease, the slope would change in one pace.
  (start, pace) = (terrain.mounds[0].at, direction(F32(rng.float() * tau)) * 0.02)
  heights = List.filled_by(3000, k => height_of(terrain, color, start + pace * F32(k - 500)))
  for k in 2..heights.size {
    if heights[k - 1] < 0.5 { continue }
    (before, after) =
      ((heights[k - 1] - heights[k - 2]) / 0.02, (heights[k] - heights[k - 1]) / 0.02)
    expect (after - before).abs() < 0.5 and after.abs() < 15
  }
}
