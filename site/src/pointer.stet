// Turns a mouse or a finger on the table into touches.
import browser
import ./controls
import ./draw/room
import ./easel
import ./grid { Point, point }
import ./keyboard
import ./touches

// Only one finger works at a time, or a line would jump between them.
var pressed_id: Int? = none

pub live is_down = @pressed_id is not none

pub fn press(event: PointerEvent) {
  if event.button != 0 or not easel.is_ready { return }
  @pressed_id = event.id
  keyboard.give_way()
  touches.send(:press(controls.tool, place_of(event)))
}

pub fn move(event: PointerEvent) {
  if @pressed_id == event.id { touches.send(:move(place_of(event))) }
}

pub fn lift(event: PointerEvent) {
  if @pressed_id != event.id { return }
  @pressed_id = none
  touches.send(:lift)
}

fn place_of(event: PointerEvent) -> Point {
  size = point(max(event.width, 1.0), max(event.height, 1.0))
  seen = room.camera_for(F32(size.x / size.y))
  seen.top_left.to_f64() + seen.size.to_f64() * point(event.x, event.y) / size
}
