// What the page knows, and every way to change it.
import router
import shading { Vec2, vec2 }
import widgets/toasts
import ./colors { Color }
import ./editing { Refusal, most_stops }
import ./hand { Hand, Tool }
import ./lens
import ./outline { NoStopLeft }
import ./scenes { Scene }
import ./slope { Hint }
import ./traffic { Supply }
import ./world { World }

pub table Speed | label: Str | factor: F64 {
  slow          | "Slow"     | 0.2
  normal        | "Normal"   | 1.0
  fast          | "Fast"     | 5.0
}

pub var world = first_world()
pub var hand = Hand()
pub var speed = Speed.normal
pub var is_paused = false

// The one color that's being looked at, if any. The others fade, but go on as before.
pub var focus: Color? = none

// The number of the chart's step that's being looked at, if any.
pub var chosen_step: Size? = none

// The hand can be moved by the keys, or by any of several pointers.
pub type Mover = keys | pointer(id: Int)

// What moved the hand last. While that's down, the hand follows nothing else.
var mover = Mover.pointer(0)

// A finger slides as many pixels whatever the picture's scale, so its tap is measured in those.
// A browser rounds its places, which can make a slide of 10 seem a hair longer.
const finger_slack = 10.001

// A finger that's down and may still be tapping. The hand stays where it came down, and `path` has
// the places that it has slid through since.
data Touch { came_down: (F64, F64), path: List<Vec2> = [] }

var touches = Map<Mover, Touch>()

// Where the keys left the hand.
var cursor = vec2(0, 0)

// The keys have no pointer on the screen, so the picture draws one.
pub live shown_cursor = if @mover == :keys { @hand.at } else { none }

fn is_window_upright() -> Bool { Window.size().1 > Window.size().0 }

// The first screen has a head start, so that there's already something to see.
fn first_world() -> World {
  var first = World(:meadow, is_upright: is_window_upright())
  for _ in 0..80 { first.run(0.25) }
  first
}

// A web that a person has changed is offered back, even if it's Undo that replaced it.
pub action open(scene: Scene) {
  overlap if running

  var gone = switch_to(World(scene, is_upright: is_window_upright()))
  while gone.is_edited() {
    if not await toasts.show_with_button("Your web was replaced.", "Undo", duration: 30s) { return }
    gone = switch_to(gone)
  }
}

// Returns the world that was showing.
fn switch_to(take next: World) -> World {
  (@focus, @chosen_step, @is_paused) = (none, none, false)
  @hand.pick_up(if next.scene == :blank { :draw } else { @hand.tool })
  replace(edit @world, next)
}

// `open` is running for as long as any Undo is on offer.
task guard_edits {
  run while @world.is_edited() or open.running

  await router.ask_before_leaving("Leave, and lose the web that you drew?")
}

// Called for each frame, with the real time that has passed.
pub fn advance(seconds: F64) {
  if @hand.grip is not none {
    @world.use_tool((edit network) => @hand.hold(edit network, seconds))
  }

  @world.run(seconds, speed: if @is_paused { 0.0 } else { @speed.factor })
}

pub fn set_speed(chosen: Speed) { (@speed, @is_paused) = (chosen, false) }

pub fn toggle_pause() { @is_paused = not @is_paused }

pub fn set_hint(hint: Hint) { @world.set_hint(hint) }

pub fn set_supply(supply: Supply) { @world.set_supply(supply) }

pub fn toggle_focus(color: Color) {
  @focus = if @focus == color { none } else { color }
}

pub fn follow_a_parcel() { @world.tracking = :awaited(@focus) }

pub fn stop_following() { @world.tracking = :off }

pub fn choose_step(number: Size) { @chosen_step = number }

pub fn empty_piles() {
  @world.empty_piles()
  @chosen_step = none
}

pub live can_take_back = @world.has_changes() and not @hand.is_down

pub fn take_back() {
  if not @can_take_back { return }
  jumped = @world.take_back() catch NoStopLeft(_) {
    toasts.show(
      "That would leave no stop for the parcels. Pause and start again, then take it back."
    )
    return
  }

  if jumped > 0 { explain_jump("It had no links to the rest", jumped) }
}

// ## The hand

pub fn pick_up(tool: Tool) { @hand.pick_up(tool) }

// A color is no use to some tools, so choosing one puts those down.
pub fn choose_color(color: Color) {
  @hand.color = color
  if not @hand.tool.is_colored { @hand.pick_up(:source) }
}

pub fn press(event: PointerEvent) {
  if event.button != 0 { return }
  who = Mover.pointer(event.id)
  if event.touch {
    @touches[who] = Touch { came_down: (event.client_x, event.client_y) }
  }

  press_at(who, place_of(event))
}

pub fn move(event: PointerEvent) {
  (who, at) = (Mover.pointer(event.id), place_of(event))
  edit touch = @touches.get(who) else return move_to(who, at)
  touch.path.push(at)
  (x, y) = touch.came_down
  if (event.client_x - x).hypot(event.client_y - y) > finger_slack { begin_drag(who) }
}

// The hand catches up along the way that the finger really went.
fn begin_drag(who: Mover) {
  touch = @touches.swap_remove(who) else panic("the finger is down")
  if is_held_by_another(who) { return }
  @world.use_tool((edit network) => @hand.begin_drag(edit network)) catch refusal {
    refuse(refusal)
  }

  for at in touch.path { move_to(who, at) }
}

// A click gives the picture the focus too, so a stray key mustn't edit where there's no cursor yet.
pub fn press_at_cursor(picture: Vec2) {
  was_shown = @shown_cursor is not none
  steer(vec2(0, 0), picture)
  if was_shown { press_at(:keys, @cursor) }
}

pub fn steer(step: Vec2, picture: Vec2) {
  @cursor = in_sight(@cursor + step, picture)
  move_to(:keys, @cursor)
}

fn press_at(who: Mover, at: Vec2) {
  if @hand.grip is not none { return }
  @mover = who

  // What's being added shouldn't be hidden.
  if @hand.tool.is_colored and @focus != @hand.color { @focus = none }
  @world.begin_gesture()
  @world.use_tool((edit network) => @hand.press(edit network, at)) catch refusal { refuse(refusal) }
}

fn move_to(who: Mover, at: Vec2) {
  if is_held_by_another(who) { return }
  @mover = who
  @world.use_tool((edit network) => @hand.move(edit network, at)) catch refusal { refuse(refusal) }
}

pub fn release(who: Mover) {
  _ = @touches.swap_remove(who)
  if is_held_by_another(who) { return }
  var jumped: Size = 0
  @world.use_tool((edit network) => jumped = @hand.release(edit network)) catch refusal {
    refuse(refusal)
  }

  if jumped > 0 { explain_jump("It had no links", jumped) }
}

pub fn withdraw(who: Mover) {
  _ = @touches.swap_remove(who)
  if not is_held_by_another(who) { @hand.withdraw() }
}

fn is_held_by_another(who: Mover) -> Bool { @hand.grip is not none and who != @mover }

fn place_of(event: PointerEvent) -> Vec2 {
  picture = vec2(F32(max(event.width, 1.0)), F32(max(event.height, 1.0)))
  camera = @world.camera(picture)
  in_sight(camera.top_left + vec2(F32(event.x), F32(event.y)) / picture * camera.size, picture)
}

// A drag can leave the picture, but what it draws has to stay in sight.
fn in_sight(at: Vec2, picture: Vec2) -> Vec2 {
  lens.keep_in_sight(@world.camera(picture), at, @hand.tool.adds_stops)
}

fn refuse(refusal: Refusal) {
  @hand.withdraw()
  toasts.show(match refusal {
    :too_many_stops => "A web can have {most_stops} stops at most."
    :last_stop => "The last stop has to stay, so that no parcel is lost."
  })
}

fn explain_jump(cause: Str, count: Size) {
  parcels_were = count.with_noun("parcel was", "parcels were")
  toasts.show("{cause}, so its {parcels_were} moved to the nearest stop.")
}
