import shading { Vec2, vec2 }
import ./editing { Refusal }
import ./hand { Hand, Tool }
import ./world { World }

fn drag(edit world: World, tool: Tool, path: [Vec2], color: Color = :violet) {
  var hand = Hand()
  hand.pick_up(tool)
  hand.color = color
  world.begin_gesture()
  world.use_tool((edit network) => hand.press(edit network, path[0]))
  for at in path[1..] {
    world.use_tool((edit network) => hand.move(edit network, at))
  }

  world.use_tool((edit network) => hand.release(edit network))
}

// What the step that's under way says.
fn said(world: World) -> List<Text> {
  step = world.history.steps(none).first_where(step => step.seconds < 10) else return []
  step.changes.phrases()
}

// Four stops about 15 apart, at the start of a step.
fn line() -> World {
  var world = World(:blank)
  drag(edit world, :draw, [vec2(0, 0), vec2(44, 0)])
  expect said(world) == ["Added 4 stops", "Drew 3 links"]
  world.run(10.0)
  world
}

test "cuts add up, and drawing a link again doesn't hide that it was cut" {
  var world = line()
  drag(edit world, :cut, [vec2(7, 0)])
  drag(edit world, :cut, [vec2(22, -5), vec2(22, 5)])
  expect said(world) == ["Cut 2 links"]
  drag(edit world, :draw, [vec2(0, 0), vec2(15, 0)])
  expect said(world) == ["Drew 1 link", "Cut 2 links"]
}

test "a removed stop's links don't count as cut" {
  var world = line()
  drag(edit world, :cut, [vec2(15, 0)])
  expect said(world) == ["Removed 1 stop"]
}

test "roles, pours and sliders are each told" {
  var world = line()
  for _ in 0..2 { drag(edit world, :source, [vec2(0, 0)]) }
  for at in [vec2(15, 0), vec2(0, 60)] { drag(edit world, :sink, [at]) }
  for color in [Color.violet, :gold, :violet] {
    drag(edit world, :pour, [vec2(30, 0)], color: color)
  }

  for supply in [600, 90] { world.set_supply(supply) }
  for hint in [7, 0] { world.set_hint(hint) }
  expect said(world) == [
    "Added 1 stop", "Placed 1 source", "Placed 2 sinks", "Made 1 stop plain",
    "Poured 1 gold, 2 violet", "Hint 0.0", "Sources 1.5 a second",
  ]
}

test "what changes nothing marks nothing, and nor does what a source makes" {
  var world = line()
  drag(edit world, :source, [vec2(0, 0)])
  world.run(15.0)
  for tool in [Tool.cut, :pour, :look] { drag(edit world, tool, [vec2(0, 60)]) }
  world.set_hint(0)
  world.set_supply(world.supply)
  expect said(world).is_empty() and world.network.made.sum() > 0
}

test "a stroke that runs out of stops is told as far as it got" {
  var world = World(:blank)
  for k in 0..158 { _ = world.network.add_stop(vec2(F32(k) * 30, 100)) }
  expect drag(edit world, :draw, [vec2(0, 0), vec2(60, 0)]) fails Refusal.too_many_stops
  expect said(world) == ["Added 2 stops", "Drew 1 link"]

  world.take_back()
  expect world.network.stops.size == 158 and world.network.links.is_empty()
}

test "taking back is told, and doesn't also count as drawing, cutting or placing" {
  var world = line()
  drag(edit world, :cut, [vec2(15, 0)])
  drag(edit world, :sink, [vec2(37, 10)])
  world.run(10.0)
  world.take_back()
  expect said(world) == ["Took back 1 change"]

  // The last press has nothing to take back.
  for _ in 0..3 { world.take_back() }
  expect said(world) == ["Took back 3 changes"]
}

test "a drawn link that's taken back leaves no scar, and a cut one loses its scar" {
  var world = line()
  drag(edit world, :draw, [vec2(7, 26)])
  drag(edit world, :cut, [vec2(7, 0)])
  drag(edit world, :draw, [vec2(7, 26), vec2(7, 24), vec2(15, 4)])
  drag(edit world, :draw, [vec2(0, 0), vec2(6, 11)])
  expect said(world) == ["Added 2 stops", "Drew 3 links", "Cut 1 link"]
  for _ in 0..3 {
    world.run(1.0)
    expect world.traces.scars.size == 1
    world.take_back()
  }

  world.run(1.0)
  expect world.network.links.size == 3 and world.traces.scars.is_empty()
}
