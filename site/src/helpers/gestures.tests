// Helpers for tests that use the tools on a world, without the page.
import shading { Vec2 }
import ../colors { Color }
import ../hand { Hand, Mover, Notice, Point, Tool }
import ../world { World }

pub const mouse = Mover.pointer(1)

pub fn mouse_at(at: Vec2) -> Point { Point { mover: mouse, at } }

// A test fails on a refusal, unless it catches that.
pub fn fail_if_refused(notice: Notice?) {
  if notice is some(:refused(refusal)) { fail refusal }
}

// Presses at the first place, moves through the others, and lets go. The world runs for
// `seconds_apart` before each move. A gesture that's refused ends there, as it does on the page.
pub fn gesture(
  edit world: World,
  tool: Tool,
  path: [Vec2],
  color: Color = :violet,
  seconds_apart: F64 = 0.0,
) {
  var hand = Hand()
  hand.pick_up(tool)
  hand.color = color
  fail_if_refused(hand.press(edit world, mouse_at(path[0])))
  for at in path[1..] {
    if seconds_apart > 0.0 { world.run(seconds_apart) }
    fail_if_refused(hand.move(edit world, mouse_at(at)))
  }

  fail_if_refused(hand.release(edit world, mouse))
}

// These are generated in any order, and not only in one that makes a gesture.
pub type Act =
  | pick_up(Tool)
  | press(i8, i8)
  | move(i8, i8)
  | release
  | withdraw
  | start_again
  | frame

pub type Acts = List<Act> where it.size <= 60

// `place` turns an act's two numbers into a place in the world.
pub fn perform(edit world: World, edit hand: Hand, act: Act, place: fn(World, i8, i8) -> Vec2) {
  match act {
    :pick_up(tool) => hand.pick_up(tool)
    :press(x, y) => fail_if_refused(hand.press(edit world, mouse_at(place(world, x, y))))
    :move(x, y) => fail_if_refused(hand.move(edit world, mouse_at(place(world, x, y))))
    :release => fail_if_refused(hand.release(edit world, mouse)) catch :last_stop {}
    :withdraw => hand.withdraw(mouse)
    :start_again => world.start_again()
    :frame => {
      hand.hold(edit world, 0.25)
      world.run(0.25)
    }
  }
}
