// The webs that a person can start from.
import random { Rng }
import shading { Vec2, direction, vec2 }
import ./colors { Color }
import ./network { Network }
import ./parts { Role, StopId }
import ./traffic { Supply }

// The usual length of a link, in the world's units.
pub const spacing: F32 = 15

// In a plan, a dot is a stop, a color's initial is a source if it's a capital and a sink if it
// isn't, and each stop is linked to those around it.
const meadow_plan = """
       . . . . .
    . . . . G . . .
   . . . . . . . . .
  . C . .   . . . c .
   . . . . . . . . .
  . . . . . . . . . .
   . a . . . . . A .
      . . g . . .
  """

pub table Scene | label: Str | plan: Str   | supply: Supply {
  meadow        | "Meadow"   | meadow_plan | 360
}

// The web is centered on the origin. An upright one is turned on its side, to suit a phone.
pub fn Scene.build(self, is_upright: Bool) -> Network {
  var network = Network(), rng = random.new(7), placed = Map<(Int, Int), StopId>()
  rows = @plan.lines()
  columns = rows.map(row => row.size).max() else 0
  for y, row in rows {
    for x, mark in row.bytes {
      if mark == ' ' { continue }
      at = place(x - (columns - 1) / 2, y, rows.size, edit rng)
      id = network.add_stop(if is_upright { vec2(at.y, at.x) } else { at })
      network.set_role(id, role_of(mark))
      placed[(x, y)] = id
      for earlier in [(x - 2, y), (x - 1, y - 1), (x + 1, y - 1)] {
        if placed.get(earlier) is some(other) { network.connect(other, id) }
      }
    }
  }

  thin(edit network, edit rng)
  network
}

// A stop is nudged off the lattice, so that the web looks drawn by hand.
fn place(column: Int, row: Int, row_count: Int, edit rng: Rng) -> Vec2 {
  on_lattice = vec2(F32(column) * 0.5, (F32(row) - F32(row_count - 1) / 2) * 0.87)
  (on_lattice + direction(F32(rng.float()) * 6.28) * 0.13) * spacing
}

fn role_of(mark: u8) -> Role {
  for color in Color.all {
    if mark == color.label[0] { return :source(color) }
    if mark == color.name[0] { return :sink(color) }
  }

  :plain
}

// Drops some links from the crowded parts. One only goes if it's the side of two triangles, so the
// web stays in one piece and keeps its outline.
fn thin(edit network: Network, edit rng: Rng) {
  for index in reverse 0..network.links.size {
    link = network.links[index]
    is_plain = network.stops[link.a].role == :plain and network.stops[link.b].role == :plain
    triangles = network.stops.count(
      (id, _) => network.are_linked(link.a, id) and network.are_linked(link.b, id)
    )
    if is_plain and triangles == 2 and rng.chance(0.4) { network.cut(index) }
  }
}
