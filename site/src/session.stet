// What the page knows, and every way to change it.
import router
import widgets/toasts
import ./colors { Color }
import ./editing { most_stops }
import ./hand { Hand, Mover, Notice, Point, Tool }
import ./outline { NoStopLeft }
import ./scenes { Scene }
import ./slope { Hint }
import ./traffic { Supply }
import ./world { World }

pub table Speed | label: Str | factor: F64 {
  slow          | "Slow"     | 0.2
  normal        | "Normal"   | 1.0
  fast          | "Fast"     | 5.0
}

pub var world = first_world()
pub var hand = Hand()
pub var speed = Speed.normal
pub var is_paused = false

// The one color that's being looked at, if any. The others fade, but go on as before.
pub var focus: Color? = none

// The number of the chart's step that's being looked at, if any.
pub var chosen_step: Size? = none

fn is_window_upright() -> Bool { Window.size().1 > Window.size().0 }

// The first screen has a head start, so that there's already something to see.
fn first_world() -> World {
  var first = World(:meadow, is_upright: is_window_upright())
  for _ in 0..80 { first.run(0.25) }
  first
}

// A web that a person has changed is offered back, even if it's Undo that replaced it.
pub action open(scene: Scene) {
  overlap if running

  var gone = switch_to(World(scene, is_upright: is_window_upright()))
  while gone.is_edited() {
    if not await toasts.show_with_button("Your web was replaced.", "Undo", duration: 30s) { return }
    gone = switch_to(gone)
  }
}

// Returns the world that was showing.
fn switch_to(take next: World) -> World {
  (@focus, @chosen_step, @is_paused) = (none, none, false)
  @hand.pick_up(if next.scene == :blank { :draw } else { @hand.tool })
  replace(edit @world, next)
}

// `open` is running for as long as any Undo is on offer.
task guard_edits {
  run while @world.is_edited() or open.running

  await router.ask_before_leaving("Leave, and lose the web that you drew?")
}

// Called for each frame, with the real time that has passed.
pub fn advance(seconds: F64) {
  if @hand.is_busy() { @hand.hold(edit @world, seconds) }
  @world.run(seconds, speed: if @is_paused { 0.0 } else { @speed.factor })
}

pub fn set_speed(chosen: Speed) { (@speed, @is_paused) = (chosen, false) }

pub fn toggle_pause() { @is_paused = not @is_paused }

pub fn set_hint(hint: Hint) { @world.set_hint(hint) }

pub fn set_supply(supply: Supply) { @world.set_supply(supply) }

pub fn toggle_focus(color: Color) {
  @focus = if @focus == color { none } else { color }
}

pub fn follow_a_parcel() { @world.tracking = :awaited(@focus) }

pub fn stop_following() { @world.tracking = :off }

pub fn choose_step(number: Size) { @chosen_step = number }

pub fn start_again() {
  @world.start_again()
  @chosen_step = none
}

pub live can_take_back = @world.has_changes() and not @hand.is_down()

pub fn take_back() {
  if not @can_take_back { return }
  jumped = @world.take_back() catch NoStopLeft(_) {
    toasts.show(
      "That would leave no stop for the parcels. Pause and start again, then take it back."
    )
    return
  }

  if jumped > 0 { explain_jump("It had no links to the rest", jumped) }
}

// ## The hand

pub fn pick_up(tool: Tool) { @hand.pick_up(tool) }

// A color is no use to some tools, so choosing one puts those down.
pub fn choose_color(color: Color) {
  @hand.color = color
  if not @hand.tool.is_colored { @hand.pick_up(:source) }
}

pub fn press(point: Point) {
  // What's being added shouldn't be hidden.
  if not @hand.is_busy() and @hand.tool.is_colored and @focus != @hand.color { @focus = none }
  tell(@hand.press(edit @world, point))
}

pub fn move(point: Point) { tell(@hand.move(edit @world, point)) }

pub fn release(mover: Mover) { tell(@hand.release(edit @world, mover)) }

pub fn withdraw(mover: Mover) { @hand.withdraw(mover) }

fn tell(notice: Notice?) {
  match notice else return {
    :refused(:too_many_stops) => toasts.show("A web can have {most_stops} stops at most.")
    :refused(:last_stop) => toasts.show("The last stop has to stay, so that no parcel is lost.")
    :jumped(count) => explain_jump("It had no links", count)
  }
}

fn explain_jump(cause: Str, count: Size) {
  parcels_were = count.with_noun("parcel was", "parcels were")
  toasts.show("{cause}, so its {parcels_were} moved to the nearest stop.")
}
