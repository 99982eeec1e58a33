// The keyboard's shortcuts.
import widgets/shortcuts { Command, Listener }
import ./hand { Tool }
import ./session

pub type Action = pick_up(Tool) | pause | start_again | follow

pub const commands: List<Command<Action>> = Tool.all.map(tool => Command {
  id: Action.pick_up(tool),
  label: tool.label,
  keys: "{Int(tool) + 1}",
})
  + [
    Command { id: Action.pause, label: "Pause or play", keys: "p" },
    Command { id: Action.follow, label: "Follow a parcel", keys: "f" },
    Command { id: Action.start_again, label: "Start again", keys: "r" },
  ]

var listener = Listener()

pub fn press(event: KeyEvent) {
  match @listener.press(event, commands) else return {
    :pick_up(tool) => session.pick_up(tool)
    :pause => session.toggle_pause()
    :start_again => session.empty_piles()
    :follow => session.follow_a_parcel()
  }
}
