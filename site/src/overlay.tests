import ./colors { Color }
import ./comparison
import ./profile
import ./scenes { Scene }
import ./world { World }

type Act = pick_up(Tool) | press(i8, i8) | move(i8, i8) | release | withdraw | start_again | frame
type Acts = List<Act> where it.size <= 60

// A stop's id is checked at run time wherever it's used, and these all keep ids between frames.
test "whatever is done between frames, nothing that's shown names a stop that has gone" (
  scene: Scene,
  acts: Acts,
) {
  var world = World(scene), hand = Hand()
  for act in acts {
    if world.tracking is :off { world.tracking = :awaited(none) }
    match act {
      :pick_up(tool) => hand.pick_up(tool)
      :press(x, y) => hand.press(edit world.network, near_a_stop(world, x, y))
      :move(x, y) => hand.move(edit world.network, near_a_stop(world, x, y))
      :release => hand.release(edit world.network) catch :last_stop {}
      :withdraw => hand.withdraw()
      :start_again => world.empty_piles()
      :frame => show_frame(edit world, edit hand)
    }
  }

  show_frame(edit world, edit hand)
}

// Half of the places are right on a stop, so that the scissors often remove one.
fn near_a_stop(world: World, x: i8, y: i8) -> Vec2 {
  stops = world.network.stops
  if stops.is_empty() or y % 2 != 0 { return vec2(F32(x), F32(y)) / 2 }
  if x % 4 == 0 and world.tracking is :following(journey) { return journey.path[0] }
  stops.value_at(Int(x).floor_mod(stops.size)).at
}

fn show_frame(edit world: World, edit hand: Hand) {
  hand.hold(edit world.network, 0.25)
  world.run(0.25)
  seen = Lens { camera: world.camera(vec2(800, 600)), pixel: 0.2, time: 0, focus: none }
  var all = of_traces(world.traces, world.network, seen) + of_hand(hand, world.network, seen)
  all += of_bars(world.traces, world.network, seen)
  if world.tracking is :following(journey) { all += of_journey(journey, world.network, 0.5) }
  expect all.all(mark => mark.from.length() < 200 and mark.to.length() < 200)

  if hand.watched_link(world.network) is some(link) { _ = comparison.compare(world.network, link) }
  for color in Color.all { _ = profile.of(world.network, world.terrain, color) }
}
