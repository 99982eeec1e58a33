import ./colors { Color }
import ./comparison
import ./helpers/gestures { Acts, perform }
import ./profile
import ./scenes { Scene }
import ./world { World }

// A stop's id is checked at run time wherever it's used, and these all keep ids between frames.
test "whatever is done between frames, nothing that's shown names a stop that has gone" (
  scene: Scene,
  acts: Acts,
) {
  var world = World(scene), hand = Hand()
  for act in acts {
    if world.tracking is :off { world.tracking = :awaited(none) }
    perform(edit world, edit hand, act, near_a_stop)
    if act == :frame { expect_all_can_be_shown(world, hand) }
  }

  perform(edit world, edit hand, :frame, near_a_stop)
  expect_all_can_be_shown(world, hand)
}

// Half of the places are right on a stop, so that the scissors often remove one.
fn near_a_stop(world: World, x: i8, y: i8) -> Vec2 {
  stops = world.network.stops
  if stops.is_empty() or y % 2 != 0 { return vec2(F32(x), F32(y)) / 2 }
  if x % 4 == 0 and world.tracking is :following(journey) { return journey.path[0] }
  stops.value_at(Int(x).floor_mod(stops.size)).at
}

fn expect_all_can_be_shown(world: World, hand: Hand) {
  seen = Lens { camera: world.camera(vec2(800, 600)), pixel: 0.2, time: 0, focus: none }
  var all = of_traces(world.traces, world.network, seen) + of_hand(hand, world.network, seen)
  all += of_bars(world.traces, world.network, seen)
  if world.tracking is :following(journey) { all += of_journey(journey, world.network, 0.5) }
  expect all.all(mark => mark.from.length() < 200 and mark.to.length() < 200)

  if hand.watched_link(world.network) is some(link) { _ = comparison.compare(world.network, link) }
  for color in Color.all { _ = profile.of(world.network, world.terrain, color) }
}
