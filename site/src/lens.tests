import shading { direction }

type Side = Int where 100 <= it <= 4000
type Places = List<(i8, i8)> where it.size <= 8

// A full pile at a source reaches furthest, with its tenth row of beads 11.3 from the stop.
test "in any picture, every stop is seen with all its beads" (
  places: Places,
  width: Side,
  height: Side,
  is_upright: Bool,
) {
  var network = Network()
  for (x, y) in places { _ = network.add_stop(vec2(F32(x), F32(y))) }
  camera = frame(network, is_upright, vec2(F32(width), F32(height)))
  for _, stop in network.stops {
    for quarter in 0..4 {
      seen = (stop.at + direction(F32(quarter) * 1.5708) * 11.7 - camera.top_left) / camera.size
      expect 0 <= seen.x <= 1 and 0 <= seen.y <= 1
    }
  }
}

test "the picture holds still when a stop is added, wherever the pointer is" (
  x: i16,
  y: i16,
  width: Side,
  height: Side,
  is_upright: Bool,
) {
  var network = Network()
  picture = vec2(F32(width), F32(height))
  before = frame(network, is_upright, picture)
  _ = network.add_stop(keep_in_sight(before, vec2(F32(x), F32(y)), true))
  expect (frame(network, is_upright, picture).size / before.size - vec2(1, 1)).length() < 1e-5
}
