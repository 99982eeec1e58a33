// Turns the events of a mouse, a pen or a finger on the picture into places for the hand.
import shading { vec2 }
import ./hand { Point }
import ./session

pub fn press(event: PointerEvent) {
  if event.button == 0 { session.press(point_of(event)) }
}

pub fn move(event: PointerEvent) { session.move(point_of(event)) }

pub fn release(event: PointerEvent) { session.release(:pointer(event.id)) }

pub fn withdraw(event: PointerEvent) { session.withdraw(:pointer(event.id)) }

fn point_of(event: PointerEvent) -> Point {
  picture = vec2(F32(max(event.width, 1.0)), F32(max(event.height, 1.0)))
  camera = session.world.camera(picture)
  at = camera.top_left + vec2(F32(event.x), F32(event.y)) / picture * camera.size
  Point {
    mover: :pointer(event.id),
    at: session.hand.in_sight(camera, at),
    pixel: if event.touch { (event.client_x, event.client_y) } else { none },
  }
}
