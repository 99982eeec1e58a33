// How the world is being looked at, which every shader needs to know.
import shading { Camera2d, Rgb, Vec2, saturate, srgb, vec2 }
import ./colors { Color }
import ./network { Network }

// The space that a scene is laid out in, with room for its hills.
const board = vec2(178, 138)

// How far a stop has to be from the picture's edge for a full pile to be seen.
const stop_room = vec2(12, 12)

const inks: List<Rgb> = Color.all.map(color => srgb(color.hex))

// `pixel` is the width of one of the picture's pixels, in the world's units.
pub data Lens { camera: Camera2d, pixel: F32, time: F32, focus: Color? }

pub fn Lens.shows(self, color: Color) -> Bool { @focus is none or @focus == color }

pub fn Lens.ink(self, color: Color) -> Rgb {
  inks[Int(color)] * (if @shows(color) { 1 } else { 0.1 })
}

// Shows the whole board in a picture of this size, and any stop that was drawn beyond it.
pub fn frame(network: Network, is_upright: Bool, picture: Vec2) -> Camera2d {
  var needed = if is_upright { vec2(board.y, board.x) } else { board }
  for _, stop in network.stops { needed = needed.max((stop.at.abs() + stop_room) * 2) }
  size = picture * max(needed.x / picture.x, needed.y / picture.y)
  Camera2d { top_left: size * -0.5, size }
}

// The nearest place that's in the picture. A stop that's put at one that `has_room` is seen whole,
// so the camera doesn't have to back away from it.
pub fn keep_in_sight(camera: Camera2d, at: Vec2, has_room: Bool) -> Vec2 {
  margin = if has_room { stop_room } else { Vec2.zero() }
  at.max(camera.top_left + margin).min(camera.top_left + camera.size - margin)
}

// How much of a pixel a shape covers, given how far outside the shape the pixel's center is.
pub fn Lens.cover(self, outside: F32) -> F32 { saturate(0.5 - outside / @pixel) }
