// Turns the keys into touches while the table has the focus. The arrows move a cursor, and Space
// presses there.
import browser
import ./controls
import ./draw/room
import ./easel
import ./grid { Point, point }
import ./pointer
import ./touches

// It starts in the middle of the window.
var cursor = point(73.5, 52.5)
var is_in_use = false
var is_space_held = false

pub fn press_key(event: KeyEvent) {
  if event.ctrl or event.alt or event.meta { return }
  stride = if event.shift { 5.0 } else { 1.0 }
  match event.key {
    "ArrowLeft" => move_cursor(point(-stride, 0.0))
    "ArrowRight" => move_cursor(point(stride, 0.0))
    "ArrowUp" => move_cursor(point(0.0, -stride))
    "ArrowDown" => move_cursor(point(0.0, stride))
    " " => hold_space()
    else => return
  }

  @is_in_use = true
  event.prevent_default()
}

pub fn lift_key(event: KeyEvent) {
  if event.key == " " { lift_space() }
}

pub fn focus() { @is_in_use = not pointer.is_down }

pub fn blur() {
  @is_in_use = false
  lift_space()
}

// The pointer has come down, and its press ends the keyboard's.
pub fn give_way() { (@is_in_use, @is_space_held) = (false, false) }

fn move_cursor(by: Point) {
  top_left = easel.camera.top_left.to_f64()
  @cursor = (@cursor + by).max(top_left).min(top_left + easel.camera.size.to_f64())
  if @is_space_held { touches.send(:move(@cursor)) }
}

fn hold_space() {
  if @is_space_held or pointer.is_down or not easel.is_ready { return }
  @is_space_held = true
  touches.send(:press(controls.tool, @cursor))
}

fn lift_space() {
  if replace(edit @is_space_held, false) { touches.send(:lift) }
}

pub view Cursor() {
  if @is_in_use and easel.is_ready {
    place = room.uv_of(easel.camera, @cursor.to_f32()) * 100
    <div class="cursor" style.left="{place.x}%" style.top="{place.y}%"></div>
    <p class="cursor-help panel" role="status">
      "Arrow keys aim, Shift hurries, and Space presses."
    </p>
  }
}
