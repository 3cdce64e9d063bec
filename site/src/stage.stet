// The canvas. It passes the pointer to the world, steps that 60 times a second, and draws it.
import browser
import gpu
import graphics
import ./controls
import ./draw/painter { Painter }
import ./draw/room
import ./grid { Point, point, tick }
import ./readings { Gauge, Tally }
import ./tools { Gesture, Tool }
import ./world { World }

// Figures that changed on every frame would be a blur.
const ms_between_readings = 120.0

// A quick click can begin and end between two frames, so touches wait in a list.
type Touch = press(Tool, Point) | move(Point) | lift

pub var tally = Tally {}
pub var gauge: Gauge? = none
pub var has_caps = false

var screen: HTMLCanvasElement? = none
var touches: List<Touch> = []
var pressed_pointer: Int? = none
var has_gpu: Bool? = none
var painter: Painter? = none

// A browser may take its GPU away, as after a long sleep. Only the painter is lost with it.
task find_gpu {
  loop {
    @has_gpu = await gpu.start()
    if @has_gpu == true {
      await gpu.lost()
      (@has_gpu, @painter) = (none, none)
    }

    await sleep(2s)
  }
}

task play {
  run while @screen is some(canvas)
  restart on controls.scenes_chosen

  var world = controls.scene.lay()
  controls.show_tightness(world.glass.tightness)
  @painter = none

  var gesture: Gesture? = none
  var last_frame = await Window.next_frame(), unspent = tick / 4.0, next_reading = 0.0
  loop {
    now = await Window.next_frame()

    // Steps are all the same length. A hidden tab gets no frames, so the gap is limited.
    unspent = min(unspent + (now - replace(edit last_frame, now)) / 1000.0, 2.25 * tick)
    if @has_gpu != true { continue }

    obey_viewer(edit world, edit gesture)
    while unspent >= tick {
      if edit gesture is some(held) { held.hold(edit world) }
      world.step()
      unspent -= tick
    }

    paint(world, canvas)
    if now >= next_reading {
      (@tally, @gauge) = (Tally.of(world.ledger), Gauge.of(world.ledger, world.regions))
      next_reading = now + ms_between_readings
    }
  }
}

fn obey_viewer(edit world: World, edit gesture: Gesture?) {
  world.thermostat = controls.celsius
  world.glass.tighten(controls.tightness)
  for touch in replace(edit @touches, []) { apply(edit world, edit gesture, touch) }
  @has_caps = not world.glass.caps.is_empty()
  controls.show_tightness(world.glass.tightness)
}

fn apply(edit world: World, edit gesture: Gesture?, touch: Touch) {
  match touch {
    :press(tool, at) => gesture = Gesture(edit world, tool, at)
    :move(to) => if edit gesture is some(held) { held.move(edit world, to) }
    :lift => {
      if edit gesture is some(held) { held.finish(edit world) }
      gesture = none
    }
  }
}

fn paint(world: World, canvas: HTMLCanvasElement) {
  if @painter?.suits(world.glass) != true { @painter = Painter(world.glass) }
  graphics.resize_to_display(canvas, most_pixels: 3_000_000)
  if @painter is some(ready) { ready.draw(world, canvas) }
}

fn place_of(event: PointerEvent) -> Point {
  size = point(max(event.width, 1.0), max(event.height, 1.0))
  camera = room.camera_for(F32(size.x / size.y))
  camera.top_left.to_f64() + camera.size.to_f64() * point(event.x, event.y) / size
}

// Only one finger works at a time, or a line would jump between them.
fn press(event: PointerEvent) {
  if event.button != 0 or @has_gpu != true { return }
  @pressed_pointer = event.id
  @touches.push(:press(controls.tool, place_of(event)))
}

fn move(event: PointerEvent) {
  if @pressed_pointer == event.id { @touches.push(:move(place_of(event))) }
}

fn lift(event: PointerEvent) {
  if @pressed_pointer != event.id { return }
  @pressed_pointer = none
  @touches.push(:lift)
}

pub view Stage() {
  <canvas
    role="img"
    aria-label="Glassware on a table, in which bubbles rise through sparkling water."
    on.mount={@screen = element}
    on.pointerdown={press(event)}
    on.pointermove={move(event)}
    on.pointerup={lift(event)}
    on.pointercancel={lift(event)}
  ></canvas>
  if @has_gpu == false {
    <p class="no-gpu panel" role="alert">"This page needs WebGPU."</p>
  }
}
