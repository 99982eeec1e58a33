// Draws each link's currents as rows of arrowheads that creep along beside one another.
import gpu
import graphics { RenderPass }
import shading { Quad, Rgb, Rgba, Vec2, abs, fract, smoothstep }
import ./colors { Color }
import ./currents { Currents }
import ./geometry { distance_to_segment, span }
import ./lens { Lens }
import ./network { Network }

// A weaker current than this is mostly chance.
const faintest: F32 = 0.16

data Stream { from: Vec2, to: Vec2, half_width: F32, ink: Rgb }

pub fn currents(edit pass: RenderPass, network: Network, currents: Currents, lens: Lens) {
  var streams = List<Stream>()
  for link in network.links {
    flows = Color.all.map(color => if lens.shows(color) { currents.along(link, color) } else { 0 })
    (a, b) = span(network, link)
    add_streams(edit streams, a, b, flows, lens)
  }

  pass.draw_quads(
    gpu.Buffer.of(streams),
    :premultiplied,
    stream => Quad.stroke(stream.from, stream.to, stream.half_width + 0.5),
    (pixel, stream) => stream.color_at(pixel.position_2d(), lens),
  )
}

fn half_width(flow: F32) -> F32 { max(flow.abs() - faintest, 0) * 1.05 }

// A link's streams lie side by side, centered on the link.
fn add_streams(edit streams: List<Stream>, a: Vec2, b: Vec2, flows: [F32], lens: Lens) {
  sideways = (b - a).normalize_or_zero().perpendicular()
  var edge: F32 = 0
  for flow in flows { edge -= half_width(flow) }
  for color in Color.all {
    flow = flows[Int(color)]
    half = half_width(flow)
    if half == 0 { continue }
    shift = sideways * (edge + half)
    (from, to) = if flow > 0 { (a, b) } else { (b, a) }
    streams.push(Stream {
      from: from + shift,
      to: to + shift,
      half_width: half,
      ink: lens.ink(color),
    })

    edge += 2 * half
  }
}

fn Stream.color_at(self, at: Vec2, lens: Lens) -> Rgba {
  ahead = (@to - @from).normalize_or_zero()
  (along, across) = (ahead.dot(at - @from), abs(ahead.cross(at - @from)))
  off_line = distance_to_segment(at, @from, @to)
  arrow = smoothstep(0.1, 0.9, fract((along + across * 1.2) / 2.5 - lens.time * 1.2))
  strength = smoothstep(0, 0.25, @half_width)
  (@ink * (0.3 + arrow * 0.45)).opaque() * (lens.cover(off_line - @half_width) * strength * 0.85)
}
