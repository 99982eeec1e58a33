// Helpers for tests that use the tools on a world, without the page.
import shading { Vec2 }
import ../colors { Color }
import ../hand { Hand, Tool }
import ../world { World }

// Presses at the first place, moves through the others, and lets go. The world runs for
// `seconds_apart` before each move. A gesture that's refused ends there, as it does on the page.
pub fn gesture(
  edit world: World,
  tool: Tool,
  path: [Vec2],
  color: Color = :violet,
  seconds_apart: F64 = 0.0,
) {
  var hand = Hand()
  hand.pick_up(tool)
  hand.color = color
  world.begin_gesture()
  world.use_tool((edit network) => hand.press(edit network, path[0]))
  for at in path[1..] {
    if seconds_apart > 0.0 { world.run(seconds_apart) }
    world.use_tool((edit network) => hand.move(edit network, at))
  }

  world.use_tool((edit network) => hand.release(edit network))
}

// These are generated in any order, and not only in one that makes a gesture.
pub type Act =
  | pick_up(Tool)
  | press(i8, i8)
  | move(i8, i8)
  | release
  | withdraw
  | start_again
  | frame

pub type Acts = List<Act> where it.size <= 60

// `place` turns an act's two numbers into a place in the world.
pub fn perform(edit world: World, edit hand: Hand, act: Act, place: fn(World, i8, i8) -> Vec2) {
  match act {
    :pick_up(tool) => hand.pick_up(tool)
    :press(x, y) => hand.press(edit world.network, place(world, x, y))
    :move(x, y) => hand.move(edit world.network, place(world, x, y))
    :release => hand.release(edit world.network) catch :last_stop {}
    :withdraw => hand.withdraw()
    :start_again => world.empty_piles()
    :frame => {
      hand.hold(edit world.network, 0.25)
      world.run(0.25)
    }
  }
}
