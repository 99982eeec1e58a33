// Draws the links, and the parcels that are crossing them.
import gpu
import graphics { RenderPass }
import shading { Quad, Rgb, Rgba, Vec2, black, exp, rgb, saturate, smoothstep, gray }
import ./geometry { distance_to_segment, span }
import ./lens { Lens }
import ./network { Network }

data Wire { from: Vec2, to: Vec2 }

pub fn wires(edit pass: RenderPass, network: Network, lens: Lens) {
  all = network.links.map(link => {
    (from, to) = span(network, link)
    Wire { from, to }
  })

  pass.draw_quads(
    gpu.Buffer.of(all),
    :premultiplied,
    wire => Quad.stroke(wire.from, wire.to, 0.6),
    (pixel, wire) => {
      off_line = distance_to_segment(pixel.position_2d(), wire.from, wire.to)

      // A pale line in a dark casing shows against the ground and against a summit.
      rgb(0.5, 0.56, 0.7).opaque() * (lens.cover(off_line - 0.09) * 0.6)
        + black.with_alpha(lens.cover(off_line - 0.3) * 0.4)
    },
  )
}

// A parcel is a bead at `head`, with a streak behind it that shows which way it's going.
data Comet { head: Vec2, tail: Vec2, ink: Rgb }

pub fn parcels(edit pass: RenderPass, network: Network, early: F32, lens: Lens) {
  comets = network.links.filter_map(link => {
    parcel = try link.parcel
    (a, b) = span(network, link)
    (from, to) = if parcel.is_forward { (a, b) } else { (b, a) }
    along = parcel.share_crossed(early)
    Comet {
      head: from.mix(to, along),
      tail: from.mix(to, max(along - 0.3, 0) - 0.001),
      ink: lens.ink(parcel.color),
    }
  })

  pass.draw_quads(
    gpu.Buffer.of(comets),
    :premultiplied,
    comet => Quad.stroke(comet.tail, comet.head, 2.4),
    (pixel, comet) => comet.color_at(pixel.position_2d(), lens),
  )
}

fn Comet.color_at(self, at: Vec2, lens: Lens) -> Rgba {
  from_head = (at - @head).length()
  nearness = saturate(1 - from_head / max((@head - @tail).length(), 0.01))
  streak = lens.cover(distance_to_segment(at, @tail, @head) - 0.42 * nearness) * nearness * 0.7
  bead = lens.cover(from_head - 0.58)
  glow = exp(-from_head * 1.3) * smoothstep(2.4, 1.2, from_head) * 0.22
  body = @ink + gray(smoothstep(0.5, 0, from_head) * (@ink.r + @ink.g + @ink.b) * 0.25)
  rim = lens.cover(from_head - 0.85) * 0.7
  (body * max(bead, streak) + @ink * glow).with_alpha(max(rim, max(bead, streak)))
}
