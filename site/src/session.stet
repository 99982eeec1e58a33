// What the page knows, and every way to change it.
import ./colors { Color }
import ./slope { Hint }
import ./traffic { Supply }
import ./world { World }

pub table Speed | label: Str | factor: F64 {
  slow          | "Slow"     | 0.2
  normal        | "Normal"   | 1.0
  fast          | "Fast"     | 5.0
}

pub var world = World(:meadow)
pub var speed = Speed.normal
pub var is_paused = false

// The one color that's being looked at, if any. The others fade, but go on as before.
pub var focus: Color? = none

// Called for each frame, with the real time that has passed.
pub fn advance(seconds: F64) {
  @world.run(seconds, speed: if @is_paused { 0.0 } else { @speed.factor })
}

pub fn set_speed(chosen: Speed) { (@speed, @is_paused) = (chosen, false) }

pub fn toggle_pause() { @is_paused = not @is_paused }

pub fn set_hint(hint: Hint) { @world.network.hint = hint }

pub fn set_supply(supply: Supply) { @world.supply = supply }

pub fn toggle_focus(color: Color) {
  @focus = if @focus == color { none } else { color }
}

pub fn empty_piles() { @world.empty_piles() }
