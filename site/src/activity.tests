import shading { vec2 }
import ./editing { Refusal }
import ./hand { Tool }
import ./helpers/gestures { gesture }
import ./world { World }

// What the step that's under way says.
fn said(world: World) -> List<Text> {
  step = world.history.steps(none).first_where(step => step.seconds < 10) else return []
  step.activity.phrases()
}

// Four stops about 15 apart, at the start of a step.
fn line() -> World {
  var world = World(:blank)
  gesture(edit world, :draw, [vec2(0, 0), vec2(44, 0)])
  expect said(world) == ["Added 4 stops", "Drew 3 links"]
  world.run(10.0)
  world
}

test "cuts add up, and drawing a link again doesn't hide that it was cut" {
  var world = line()
  gesture(edit world, :cut, [vec2(7, 0)])
  gesture(edit world, :cut, [vec2(22, -5), vec2(22, 5)])
  expect said(world) == ["Cut 2 links"]
  gesture(edit world, :draw, [vec2(0, 0), vec2(15, 0)])
  expect said(world) == ["Drew 1 link", "Cut 2 links"]
}

test "a removed stop's links don't count as cut" {
  var world = line()
  gesture(edit world, :cut, [vec2(15, 0)])
  expect said(world) == ["Removed 1 stop"]
}

test "roles, pours and sliders are each told" {
  var world = line()
  for _ in 0..2 { gesture(edit world, :source, [vec2(0, 0)]) }
  for at in [vec2(15, 0), vec2(0, 60)] { gesture(edit world, :sink, [at]) }
  for color in [Color.violet, :gold, :violet] {
    gesture(edit world, :pour, [vec2(30, 0)], color: color)
  }

  for supply in [600, 90] { world.set_supply(supply) }
  for hint in [7, 0] { world.set_hint(hint) }
  expect said(world) == [
    "Added 1 stop", "Placed 1 source", "Placed 2 sinks", "Made 1 stop plain",
    "Poured 1 gold, 2 violet", "Hint 0.0", "Sources 1.5 a second",
  ]
}

test "what changes nothing marks nothing, and nor does what a source makes" {
  var world = line()
  gesture(edit world, :source, [vec2(0, 0)])
  world.run(15.0)
  for tool in [Tool.cut, :pour, :look] { gesture(edit world, tool, [vec2(0, 60)]) }
  world.set_hint(0)
  world.set_supply(world.supply)
  expect said(world).is_empty() and world.network.made.sum() > 0
}

test "a stroke that runs out of stops is told as far as it got" {
  var world = World(:blank)
  for k in 0..158 { _ = world.network.add_stop(vec2(F32(k) * 30, 100)) }
  expect gesture(edit world, :draw, [vec2(0, 0), vec2(60, 0)]) fails Refusal.too_many_stops
  expect said(world) == ["Added 2 stops", "Drew 1 link"]

  world.take_back()
  expect world.network.stops.size == 158 and world.network.links.is_empty()
}

test "taking back is told, and doesn't also count as drawing, cutting or placing" {
  var world = line()
  gesture(edit world, :cut, [vec2(15, 0)])
  gesture(edit world, :sink, [vec2(37, 10)])
  world.run(10.0)
  world.take_back()
  expect said(world) == ["Took back 1 change"]

  // The last press has nothing to take back.
  for _ in 0..3 { world.take_back() }
  expect said(world) == ["Took back 3 changes"]
}
