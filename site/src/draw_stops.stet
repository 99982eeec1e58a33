// Draws the stops, and their piles.
import gpu
import graphics { RenderPass }
import math { tau }
import shading {
  Quad, Rgb, Rgba, Vec2, abs, clamp, cos, direction, exp, floor, fract, rgb, round, smoothstep,
  sqrt, vec2, white,
}
import ./colors { Color }
import ./lens { Lens }
import ./network { Network }
import ./parts { Stop }

const shadow = rgb(0.003, 0.004, 0.01)

// ## Piles

const bead_spacing: F32 = 0.86

// A pile is a fan of beads, one for each parcel. Its first row has one bead, the next has two, and
// so on outward. Each color always fans the same way, so it can be told by its place too.
data Fan { center: Vec2, toward: Vec2, first_row: F32, count: F32, ink: Rgb }

pub fn piles(edit pass: RenderPass, network: Network, lens: Lens) {
  var fans = List<Fan>()
  for _, stop in network.stops {
    for color in Color.all {
      if stop.pile(color) > 0 and lens.shows(color) { fans.push(Fan(stop, color, lens)) }
    }
  }

  pass.draw_quads(
    gpu.Buffer.of(fans),
    :alpha,
    fan => fan.quad(),
    (pixel, fan) => fan.color_at(pixel.position_2d(), lens),
  )
}

fn Fan.new(stop: Stop, color: Color, lens: Lens) -> Fan {
  Fan {
    center: stop.at,
    toward: direction((F32(Int(color)) + 2.5) * F32(tau) / 4),
    first_row: if stop.role == :plain { 1.5 } else { 3.5 },
    count: F32(stop.pile(color)),
    ink: lens.ink(color),
  }
}

fn Fan.quad(self) -> Quad {
  half = (sqrt(2 * @count) + 1) * bead_spacing / 2 + 0.5
  Quad {
    center: @center + @toward * (@first_row + half - 1),
    across: @toward * half,
    down: @toward.perpendicular() * half,
  }
}

fn Fan.color_at(self, at: Vec2, lens: Lens) -> Rgba {
  offset = at - @center
  last_row = floor((sqrt(8 * @count - 6) - 1) / 2)
  row = clamp(round((offset.length() - @first_row) / bead_spacing), 0, last_row)
  in_row = min(row + 1, @count - row * (row + 1) / 2)

  // `around` is how far the pixel is along its row from the row's first bead, counted in beads.
  radius = @first_row + row * bead_spacing
  angle = @toward.cross(offset).atan2(@toward.dot(offset))
  around = angle * radius / bead_spacing + (in_row - 1) / 2
  sideways = (around - clamp(round(around), 0, in_row - 1)) * bead_spacing
  from_bead = vec2(sideways, offset.length() - radius).length()

  // A dark rim keeps the beads apart from a hill of the same color.
  shadow.mix(@ink.mix(white, 0.12), lens.cover(from_bead - 0.36))
    .with_alpha(max(lens.cover(from_bead - 0.36), lens.cover(from_bead - 0.6) * 0.75))
}

// ## Stops

data Badge { at: Vec2, ink: Rgb }

pub fn stops(edit pass: RenderPass, network: Network, lens: Lens) {
  var knots = List<Vec2>(), sources = List<Badge>(), sinks = List<Badge>()
  for _, stop in network.stops {
    match stop.role {
      :plain => knots.push(stop.at)
      :source(color) => sources.push(Badge { at: stop.at, ink: lens.ink(color) })
      :sink(color) => sinks.push(Badge { at: stop.at, ink: lens.ink(color) })
    }
  }

  pass.draw_quads(
    gpu.Buffer.of(knots),
    :alpha,
    knot => Quad.square(knot, 1.4),
    (pixel, knot) => knot_color((pixel.position_2d() - knot).length(), lens),
  )
  pass.draw_quads(
    gpu.Buffer.of(sources),
    :premultiplied,
    badge => Quad.square(badge.at, 7),
    (pixel, badge) => source_color(pixel.position_2d() - badge.at, badge.ink, lens),
  )
  pass.draw_quads(
    gpu.Buffer.of(sinks),
    :premultiplied,
    badge => Quad.square(badge.at, 7),
    (pixel, badge) => sink_color(pixel.position_2d() - badge.at, badge.ink, lens),
  )
}

fn knot_color(radius: F32, lens: Lens) -> Rgba {
  shadow.mix(rgb(0.7, 0.76, 0.9), lens.cover(radius - 0.5)).with_alpha(lens.cover(radius - 0.85))
}

// A source is a small sun, whose rays turn.
fn source_color(offset: Vec2, ink: Rgb, lens: Lens) -> Rgba {
  radius = offset.length()
  rays = 2.15 + 0.3 * cos(offset.y.atan2(offset.x + 1e-6) * 10 - lens.time * 3)
  face = ink + white * (smoothstep(1.5, 0.2, radius) * (ink.r + ink.g + ink.b) * 0.4)
  shadow.mix(face, lens.cover(radius - rays)).opaque() * lens.cover(radius - 2.9)
    + halo(radius, ink)
}

// A sink is a dark well, down which rings keep falling.
fn sink_color(offset: Vec2, ink: Rgb, lens: Lens) -> Rgba {
  radius = offset.length()
  rim = lens.cover(abs(radius - 2.45) - 0.27)
  falling =
    lens.cover(abs(fract(radius + lens.time * 0.8) - 0.5) - 0.1) * smoothstep(0.4, 3.2, radius)
  shadow.mix(ink, max(rim, falling * lens.cover(radius - 2.4))).opaque() * lens.cover(radius - 3)
    + halo(radius, ink)
}

fn halo(radius: F32, ink: Rgb) -> Rgba {
  (
    ink * (exp(-radius * 0.6) * smoothstep(2.8, 3.2, radius) * smoothstep(7, 4, radius) * 1.3)
  ).with_alpha(0)
}
