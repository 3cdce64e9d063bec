// The canvas. It passes the pointer and the keys to the world, steps that 60 times a second, and
// draws it.
import browser
import gpu
import graphics
import shading { Camera2d }
import ./controls
import ./draw/painter { Painter }
import ./draw/room
import ./grid { Point, point, tick }
import ./readings { Gauge, Tally }
import ./tools { Gesture, Tool }
import ./world { World }

// Figures that changed on every frame would be a blur.
const ms_between_readings = 120.0

// A quick click can begin and end between two frames, so touches wait in a list.
type Touch = press(Tool, Point) | move(Point) | lift

pub var tally = Tally {}
pub var gauge: Gauge? = none
pub var has_caps = false

var screen: HTMLCanvasElement? = none
var touches: List<Touch> = []
var pressed_pointer: Int? = none
var has_gpu: Bool? = none
var painter: Painter? = none
var camera: Camera2d = room.camera_for(1)

// The keyboard has a pointer of its own, which starts in the middle of the window.
var aim = point(73.5, 52.5)
var is_aiming = false
var is_key_held = false

// A browser may take its GPU away, as after a long sleep. Only the painter is lost with it.
task find_gpu {
  loop {
    @has_gpu = await gpu.start()
    if @has_gpu == true {
      await gpu.lost()
      (@has_gpu, @painter) = (none, none)
    }

    await sleep(2s)
  }
}

task play {
  run while @screen is some(canvas)
  restart on controls.scenes_chosen

  var world = controls.scene.lay()
  controls.show_tightness(world.glass.tightness)
  @painter = none

  var gesture: Gesture? = none
  var last_frame = await Window.next_frame(), unspent = tick / 4.0, next_reading = 0.0
  loop {
    now = await Window.next_frame()

    // Steps are all the same length. A hidden tab gets no frames, so the gap is limited.
    unspent = min(unspent + (now - replace(edit last_frame, now)) / 1000.0, 2.25 * tick)
    if @has_gpu != true { continue }

    obey_viewer(edit world, edit gesture)
    while unspent >= tick {
      if edit gesture is some(held) { held.hold(edit world) }
      world.step()
      unspent -= tick
    }

    paint(world, canvas)
    if now >= next_reading {
      (@tally, @gauge) = (Tally.of(world.ledger), Gauge.of(world.ledger, world.regions))
      next_reading = now + ms_between_readings
    }
  }
}

fn obey_viewer(edit world: World, edit gesture: Gesture?) {
  world.thermostat = controls.celsius
  world.glass.tighten(controls.tightness)
  for touch in replace(edit @touches, []) { apply(edit world, edit gesture, touch) }
  @has_caps = not world.glass.caps.is_empty()
  controls.show_tightness(world.glass.tightness)
}

fn apply(edit world: World, edit gesture: Gesture?, touch: Touch) {
  match touch {
    :press(tool, at) => gesture = Gesture(edit world, tool, at)
    :move(to) => if edit gesture is some(held) { held.move(edit world, to) }
    :lift => {
      if edit gesture is some(held) { held.finish(edit world) }
      gesture = none
    }
  }
}

fn paint(world: World, canvas: HTMLCanvasElement) {
  if @painter?.suits(world.glass) != true { @painter = Painter(world.glass) }
  graphics.resize_to_display(canvas, most_pixels: 3_000_000)
  @camera = room.camera_for(F32(canvas.width) / F32(max(canvas.height, 1)))
  if @painter is some(ready) { ready.draw(world, canvas) }
}

fn place_of(event: PointerEvent) -> Point {
  size = point(max(event.width, 1.0), max(event.height, 1.0))
  seen = room.camera_for(F32(size.x / size.y))
  seen.top_left.to_f64() + seen.size.to_f64() * point(event.x, event.y) / size
}

// Only one finger works at a time, or a line would jump between them.
fn press(event: PointerEvent) {
  if event.button != 0 or @has_gpu != true { return }
  (@pressed_pointer, @is_aiming, @is_key_held) = (event.id, false, false)
  @touches.push(:press(controls.tool, place_of(event)))
}

fn move(event: PointerEvent) {
  if @pressed_pointer == event.id { @touches.push(:move(place_of(event))) }
}

fn lift(event: PointerEvent) {
  if @pressed_pointer != event.id { return }
  @pressed_pointer = none
  @touches.push(:lift)
}

fn press_key(event: KeyEvent) {
  if event.ctrl or event.alt or event.meta { return }
  stride = if event.shift { 5.0 } else { 1.0 }
  match event.key {
    "ArrowLeft" => move_aim(point(-stride, 0.0))
    "ArrowRight" => move_aim(point(stride, 0.0))
    "ArrowUp" => move_aim(point(0.0, -stride))
    "ArrowDown" => move_aim(point(0.0, stride))
    " " => hold_key()
    else => return
  }

  @is_aiming = true
  event.prevent_default()
}

fn move_aim(by: Point) {
  top_left = @camera.top_left.to_f64()
  @aim = (@aim + by).max(top_left).min(top_left + @camera.size.to_f64())
  if @is_key_held { @touches.push(:move(@aim)) }
}

fn hold_key() {
  if @is_key_held or @pressed_pointer is not none or @has_gpu != true { return }
  @is_key_held = true
  @touches.push(:press(controls.tool, @aim))
}

fn lift_key() {
  if replace(edit @is_key_held, false) { @touches.push(:lift) }
}

pub view Stage() {
  <canvas
    role="application"
    tabindex="0"
    aria-label="Glassware on a table, in which bubbles rise through sparkling water."
    on.mount={@screen = element}
    on.pointerdown={press(event)}
    on.pointermove={move(event)}
    on.pointerup={lift(event)}
    on.pointercancel={lift(event)}
    on.keydown={press_key(event)}
    on.keyup={if event.key == " " { lift_key() }}
    on.focus={@is_aiming = @pressed_pointer is none}
    on.blur={
      @is_aiming = false
      lift_key()
    }
  ></canvas>
  if @is_aiming and @has_gpu == true {
    place = room.uv_of(@camera, @aim.to_f32()) * 100
    <div class="aim" style.left="{place.x}%" style.top="{place.y}%"></div>
    <p class="aim-help panel" role="status">"Arrow keys aim, Shift hurries, and Space presses."</p>
  }

  if @has_gpu == false {
    <p class="no-gpu panel" role="alert">"This page needs WebGPU."</p>
  }
}
