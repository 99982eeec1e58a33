// Lines and rings, for whatever is pointed out on top of the world.
import gpu
import graphics { RenderPass }
import shading { Quad, Rgba, Vec2, abs, fract, vec2 }
import ./geometry { distance_to_segment }
import ./lens { Lens }

// A mark is a band at `radius` from a segment. With no radius that's a line, and with no length
// it's a ring.
pub data Mark {
  from: Vec2,
  to: Vec2,
  radius: F32,
  width: F32,
  color: Rgba,
  is_dashed: Bool = false,
}

pub fn line(from: Vec2, to: Vec2, width: F32, color: Rgba) -> Mark {
  Mark { from, to, radius: 0, width, color }
}

pub fn dashes(from: Vec2, to: Vec2, width: F32, color: Rgba) -> Mark {
  Mark { ..line(from, to, width, color), is_dashed: true }
}

pub fn ring(center: Vec2, radius: F32, width: F32, color: Rgba) -> Mark {
  Mark { from: center, to: center, radius, width, color }
}

pub fn draw(edit pass: RenderPass, marks: [Mark], lens: Lens) {
  pass.draw_quads(
    gpu.Buffer.of(marks),
    :alpha,
    mark => mark.quad(),
    (pixel, mark) => mark.color_at(pixel.position_2d(), lens),
  )
}

fn Mark.quad(self) -> Quad {
  margin = @radius + @width / 2 + 0.5
  if @from == @to { Quad.square(@from, margin) } else { Quad.stroke(@from, @to, margin) }
}

fn Mark.color_at(self, at: Vec2, lens: Lens) -> Rgba {
  band = lens.cover(abs(distance_to_segment(at, @from, @to) - @radius) - @width / 2)
  dash = if @is_dashed {
    lens.cover(abs(fract((at - @from).length() / 1.4) - 0.5) * 1.4 - 0.3)
  } else {
    1
  }

  @color.rgb().with_alpha(@color.a * band * dash)
}
