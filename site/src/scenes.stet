// The webs that a person can start from.
import math { tau }
import random { Rng }
import shading { Vec2, direction, vec2 }
import ./colors { Color }
import ./network { Network }
import ./parts { Role, StopId }
import ./traffic { Supply }

// The usual length of a link, in the world's units.
pub const spacing: F32 = 15

// In a plan, a dot is a stop, a color's initial is a source if it's a capital and a sink if it
// isn't, and each stop is linked to those around it.
const meadow_plan = """
       . . . . .
    . . . . G . . .
   . . . . . . . . .
  . C . .   . . . c .
   . . . . . . . . .
  . . . . . . . . . .
   . a . . . . . A .
      . . g . . .
  """

const roads_plan = """
     . . . . . .
    .           .
   .             .
  .               .
   .             .
    .           .
     V . . . . v
  """

const bridges_plan = """
    . . . . . . . . .
   . . .         . . .
  . C .           . c .
   . . . . . . . . . .
  . a .           . A .
   . . .         . . .
    . . . . . . . . .
  """

const ring_plan = """
      . . a . .
     . . . . . .
    G .       . V
   . .         . .
  . c           C .
   . .         . .
    v .       . g
     . . . . . .
      . . A . .
  """

const maze_plan = """
  A . . . . .   . . .
         .       .
  . . .   . . . . .
   .       .       .
  . . . . .   . . . .
       .       .
  . . .   a . . . . .
  """

pub table Scene | label: Str  | plan: Str    | supply: Supply {
  meadow        | "Meadow"    | meadow_plan  | 360
  roads         | "Two roads" | roads_plan   | 240
  bridges       | "Bridges"   | bridges_plan | 180
  ring          | "Ring"      | ring_plan    | 120
  maze          | "Maze"      | maze_plan    | 120
  blank         | "Blank"     | ""           | 120
}

pub table suggestion(scene: Scene) -> Str {
  :meadow  => "Suns make parcels, and wells take them. Cut across a slope, and watch it rebuild."
  :roads   => "One road can't carry it all, so the hill rises until the long way is downhill too."
  :bridges => "Two colors share three bridges. Cut one, and see whether two are enough."
  :ring    => "Four colors have to get halfway round. Draw them a shortcut across the middle."
  :maze    => "Each dead end has to fill before parcels give up on it. Start again with a hint."
  :blank   => "Draw a web, and then give it a source and a sink of the same color."
}

// The web is centered on the origin. An upright one is turned on its side, to suit a phone.
pub fn Scene.build(self, is_upright: Bool) -> Network {
  var network = Network(), rng = random.new(7), placed = Map<(Int, Int), StopId>()
  rows = @plan.lines()
  columns = rows.map(row => row.size).max() else 0
  middle = vec2(F32(columns - 1), F32(rows.size - 1)) / 2
  for y, row in rows {
    for x, mark in row.bytes {
      if mark == ' ' { continue }
      at = place(vec2(F32(x), F32(y)) - middle, edit rng)
      id = network.add_stop(if is_upright { vec2(at.y, at.x) } else { at })
      network.set_role(id, role_of(mark))
      placed[(x, y)] = id
      for earlier in [(x - 2, y), (x - 1, y - 1), (x + 1, y - 1)] {
        if placed.get(earlier) is some(other) { network.connect(other, id) }
      }
    }
  }

  thin(edit network, edit rng)
  network
}

// A stop is nudged off the lattice, so that the web looks drawn by hand.
fn place(in_plan: Vec2, edit rng: Rng) -> Vec2 {
  (in_plan * vec2(0.5, 0.87) + direction(F32(rng.float() * tau)) * 0.13) * spacing
}

fn role_of(mark: u8) -> Role {
  for color in Color.all {
    if mark == color.label[0] { return :source(color) }
    if mark == color.name[0] { return :sink(color) }
  }

  :plain
}

// Drops some links from the crowded parts. One only goes if it's the side of two triangles, so the
// web stays in one piece and keeps its outline.
fn thin(edit network: Network, edit rng: Rng) {
  for index in reverse 0..network.links.size {
    link = network.links[index]
    is_plain = network.stops[link.a].role == :plain and network.stops[link.b].role == :plain
    triangles = network.stops.count(
      (id, _) => network.are_linked(link.a, id) and network.are_linked(link.b, id)
    )
    if is_plain and triangles == 2 and rng.chance(0.4) { network.cut(index) }
  }
}
