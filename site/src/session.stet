// What the page knows, and every way to change it.
import shading { Vec2, vec2 }
import widgets/toasts
import ./colors { Color }
import ./editing { Refusal, most_stops }
import ./hand { Hand, Tool }
import ./lens
import ./scenes { Scene }
import ./slope { Hint }
import ./traffic { Supply }
import ./world { World }

pub table Speed | label: Str | factor: F64 {
  slow          | "Slow"     | 0.2
  normal        | "Normal"   | 1.0
  fast          | "Fast"     | 5.0
}

pub var world = first_world()
pub var hand = Hand()
pub var speed = Speed.normal
pub var is_paused = false

// The one color that's being looked at, if any. The others fade, but go on as before.
pub var focus: Color? = none

// The pointer that the hand is following while it's down.
var pointer_id = 0

fn is_window_upright() -> Bool { Window.size().1 > Window.size().0 }

// The first screen has a head start, so that there's already something to see.
fn first_world() -> World {
  var first = World(:meadow, is_upright: is_window_upright())
  for _ in 0..80 { first.run(0.25) }
  first
}

pub fn open(scene: Scene) {
  @world = World(scene, is_upright: is_window_upright())
  (@focus, @is_paused) = (none, false)
  @hand.pick_up(if scene == :blank { :draw } else { @hand.tool })
}

// Called for each frame, with the real time that has passed.
pub fn advance(seconds: F64) {
  @hand.hold(edit @world.network, seconds)
  @world.run(seconds, speed: if @is_paused { 0.0 } else { @speed.factor })
}

pub fn set_speed(chosen: Speed) { (@speed, @is_paused) = (chosen, false) }

pub fn toggle_pause() { @is_paused = not @is_paused }

pub fn set_hint(hint: Hint) { @world.network.hint = hint }

pub fn set_supply(supply: Supply) { @world.supply = supply }

pub fn toggle_focus(color: Color) {
  @focus = if @focus == color { none } else { color }
}

pub fn follow_a_parcel() { @world.tracking = :awaited(@focus) }

pub fn stop_following() { @world.tracking = :off }

pub fn empty_piles() { @world.empty_piles() }

// ## The hand

pub fn pick_up(tool: Tool) { @hand.pick_up(tool) }

// A color is no use to some tools, so choosing one puts those down.
pub fn choose_color(color: Color) {
  @hand.color = color
  if not @hand.tool.is_colored { @hand.pick_up(:source) }
}

pub fn press(event: PointerEvent) {
  if event.button != 0 or @hand.grip is not none { return }
  @pointer_id = event.id

  // What's being added shouldn't be hidden.
  if @hand.tool.is_colored and @focus != @hand.color { @focus = none }
  @hand.press(edit @world.network, place_of(event)) catch refusal { refuse(refusal) }
}

pub fn move(event: PointerEvent) {
  if is_another_finger(event) { return }
  @hand.move(edit @world.network, place_of(event)) catch refusal { refuse(refusal) }
}

pub fn release(event: PointerEvent) {
  if is_another_finger(event) { return }
  @hand.release(edit @world.network) catch refusal { refuse(refusal) }
}

pub fn withdraw(event: PointerEvent) {
  if not is_another_finger(event) { @hand.withdraw() }
}

fn is_another_finger(event: PointerEvent) -> Bool {
  @hand.grip is not none and event.id != @pointer_id
}

// A drag can leave the picture, but what it draws has to stay in sight.
fn place_of(event: PointerEvent) -> Vec2 {
  picture = vec2(F32(max(event.width, 1.0)), F32(max(event.height, 1.0)))
  camera = @world.camera(picture)
  at = camera.top_left + vec2(F32(event.x), F32(event.y)) / picture * camera.size
  lens.keep_in_sight(camera, at, @hand.tool.adds_stops)
}

fn refuse(refusal: Refusal) {
  @hand.withdraw()
  toasts.show(match refusal {
    :too_many_stops => "A web can have {most_stops} stops at most."
    :last_stop => "The last stop has to stay, so that no parcel is lost."
  })
}
