// The keyboard's shortcuts, and the keys that use a tool on the picture.
import page
import shading { Vec2, vec2 }
import widgets/shortcuts { Command, Listener }
import ./hand { Point, Tool }
import ./scenes { spacing }
import ./session

pub type Action = pick_up(Tool) | take_back | pause | start_again | follow

pub const commands: List<Command<Action>> = Tool.all.map(tool => Command {
  id: Action.pick_up(tool),
  label: tool.label,
  keys: "{Int(tool) + 1}",
})
  + [
    Command { id: Action.take_back, label: "Take back", keys: "mod+z" },
    Command { id: Action.pause, label: "Pause or play", keys: "p" },
    Command { id: Action.follow, label: "Follow a parcel", keys: "f" },
    Command { id: Action.start_again, label: "Start again", keys: "r" },
  ]

var listener = Listener()

pub fn press(event: KeyEvent) {
  match @listener.press(event, commands) else return {
    :pick_up(tool) => session.pick_up(tool)
    :take_back => session.take_back()
    :pause => session.toggle_pause()
    :start_again => session.start_again()
    :follow => session.follow_a_parcel()
  }
}

// ## On the picture

// With steps this short, the cursor can get within the scissors' reach of any stop.
const short_step: F32 = 3

// Where the keys left the hand.
var cursor = vec2(0, 0)

// The arrows move the hand, and Space or Enter is the pointer's button.
pub fn press_on_picture(event: KeyEvent) {
  if event.ctrl or event.alt or event.meta { return }
  if arrow(event.key) is some(way) {
    steer(way * (if event.shift { spacing } else { short_step }))
  } else if not is_button(event.key) {
    return
  } else if not event.repeat {
    press_at_cursor()
  }

  event.prevent_default()
}

pub fn release_on_picture(event: KeyEvent) {
  if is_button(event.key) { session.release(:keys) }

  // Tab has just brought the focus here, so the cursor is shown.
  if event.key == "Tab" { steer(vec2(0, 0)) }
}

fn steer(step: Vec2) {
  @cursor = session.hand.in_sight(session.world.camera(picture_size()), @cursor + step)
  session.move(Point { mover: :keys, at: @cursor })
}

// A click gives the picture the focus too, so a stray key mustn't edit where there's no cursor yet.
fn press_at_cursor() {
  was_shown = session.hand.cursor() is not none
  steer(vec2(0, 0))
  if was_shown { session.press(Point { mover: :keys, at: @cursor }) }
}

table arrow(key: Str) -> Vec2? {
  "ArrowLeft"  => vec2(-1, 0)
  "ArrowRight" => vec2(1, 0)
  "ArrowUp"    => vec2(0, -1)
  "ArrowDown"  => vec2(0, 1)
  else         => none
}

fn is_button(key: Str) -> Bool { key == " " or key == "Enter" }

fn picture_size() -> Vec2 {
  box = page.rect("canvas") else panic("the picture has the focus")
  vec2(F32(max(box.width, 1.0)), F32(max(box.height, 1.0)))
}
