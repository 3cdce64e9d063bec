// The canvas. It passes the pointer, the keys and the clock to the player, and draws its world.
import browser
import gpu
import graphics
import page { Rect }
import shading { Camera2d }
import ./controls
import ./draw/painter { Painter }
import ./draw/room
import ./eyepiece
import ./grid { Point, point }
import ./lens
import ./player { Player, Touch }
import ./readings { Gauge, Tally }
import ./spots

// Figures that changed on every frame would be a blur.
const ms_between_readings = 120.0

pub var tally = Tally {}
pub var gauge: Gauge? = none
pub var is_lens_in_drink = false
pub var has_caps = false
pub var can_undo = false

// A quick click can begin and end between two frames, so touches wait in a list.
var touches: List<Touch> = []

var screen: HTMLCanvasElement? = none
var pressed_pointer: Int? = none
var has_gpu: Bool? = none
var painter: Painter? = none
var camera: Camera2d = room.camera_for(1)

// The keyboard has a pointer of its own, which starts in the middle of the window.
var aim = point(73.5, 52.5)
var is_aiming = false
var is_key_held = false

// A browser may take its GPU away, as after a long sleep. Only the painter is lost with it.
task find_gpu {
  loop {
    @has_gpu = await gpu.start()
    if @has_gpu == true {
      await gpu.lost()
      (@has_gpu, @painter, @can_undo) = (none, none, false)
    }

    await sleep(2s)
  }
}

task play {
  run while @screen is some(canvas)
  restart on controls.scenes_chosen

  var player = Player(controls.scene.lay())
  controls.show_tightness(player.world.glass.tightness)
  (@painter, @can_undo) = (none, false)

  var last_frame = await Window.next_frame(), next_reading = 0.0
  loop {
    now = await Window.next_frame()
    seconds = (now - replace(edit last_frame, now)) / 1000.0
    if @has_gpu != true { continue }

    is_touched = not @touches.is_empty()
    obey_viewer(edit player)
    player.play(seconds, controls.pace)
    paint(player, canvas)
    eyepiece.place(player.lens.map(open => ring_around(open.at, canvas)))
    if now >= next_reading or is_touched or controls.pace != :full {
      take_readings(player)
      next_reading = now + ms_between_readings
    }
  }
}

pub fn send(touch: Touch) { @touches.push(touch) }

// Presses mustn't pile up unseen while there's no picture, since there's no redo.
pub fn undo() {
  if @has_gpu == true { @touches.push(:undo) }
}

fn obey_viewer(edit player: Player) {
  player.set_conditions(controls.celsius, controls.tightness)
  for touch in replace(edit @touches, []) { player.apply(touch) }
  @has_caps = not player.world.glass.caps.is_empty()
  @can_undo = player.can_undo()
  controls.show_tightness(player.world.glass.tightness)
}

fn take_readings(player: Player) {
  world = player.world
  drink = if player.lens is some(open) { spots.drink_at(world, open.cell()) } else { none }
  @tally = Tally.of(world.ledger)
  @is_lens_in_drink = drink is not none
  @gauge = if @is_lens_in_drink { drink } else { Gauge.of(world.ledger, world.regions) }
  eyepiece.read(player.lens, world)
}

fn ring_around(at: Point, canvas: HTMLCanvasElement) -> Rect {
  scale = F64(canvas.client_height) / F64(@camera.size.y)
  corner = (at - lens.radius - @camera.top_left.to_f64()) * scale
  size = 2.0 * lens.radius * scale
  Rect { x: corner.x, y: corner.y, width: size, height: size }
}

fn paint(player: Player, canvas: HTMLCanvasElement) {
  world = player.world
  if @painter?.suits(world.glass) != true { @painter = Painter(world.glass) }
  graphics.resize_to_display(canvas, most_pixels: 3_000_000)
  @camera = room.camera_for(F32(canvas.width) / F32(max(canvas.height, 1)))
  ready = @painter else return
  ready.draw(world, player.cap_lift, canvas)
  if player.lens is some(open) and eyepiece.screen is some(close_up) {
    graphics.resize_to_display(close_up)
    ready.draw_close_up(world, player.cap_lift, open, close_up)
  }
}

fn place_of(event: PointerEvent) -> Point {
  size = point(max(event.width, 1.0), max(event.height, 1.0))
  seen = room.camera_for(F32(size.x / size.y))
  seen.top_left.to_f64() + seen.size.to_f64() * point(event.x, event.y) / size
}

// Only one finger works at a time, or a line would jump between them.
fn press(event: PointerEvent) {
  if event.button != 0 or @has_gpu != true { return }
  (@pressed_pointer, @is_aiming, @is_key_held) = (event.id, false, false)
  @touches.push(:press(controls.tool, place_of(event)))
}

fn move(event: PointerEvent) {
  if @pressed_pointer == event.id { @touches.push(:move(place_of(event))) }
}

fn lift(event: PointerEvent) {
  if @pressed_pointer != event.id { return }
  @pressed_pointer = none
  @touches.push(:lift)
}

fn press_key(event: KeyEvent) {
  if event.ctrl or event.alt or event.meta { return }
  stride = if event.shift { 5.0 } else { 1.0 }
  match event.key {
    "ArrowLeft" => move_aim(point(-stride, 0.0))
    "ArrowRight" => move_aim(point(stride, 0.0))
    "ArrowUp" => move_aim(point(0.0, -stride))
    "ArrowDown" => move_aim(point(0.0, stride))
    " " => hold_key()
    else => return
  }

  @is_aiming = true
  event.prevent_default()
}

fn move_aim(by: Point) {
  top_left = @camera.top_left.to_f64()
  @aim = (@aim + by).max(top_left).min(top_left + @camera.size.to_f64())
  if @is_key_held { @touches.push(:move(@aim)) }
}

fn hold_key() {
  if @is_key_held or @pressed_pointer is not none or @has_gpu != true { return }
  @is_key_held = true
  @touches.push(:press(controls.tool, @aim))
}

fn lift_key() {
  if replace(edit @is_key_held, false) { @touches.push(:lift) }
}

pub view Stage() {
  <canvas
    role="application"
    tabindex="0"
    aria-label="Glassware on a table, in which bubbles rise through sparkling water."
    on.mount={@screen = element}
    on.pointerdown={press(event)}
    on.pointermove={move(event)}
    on.pointerup={lift(event)}
    on.pointercancel={lift(event)}
    on.keydown={press_key(event)}
    on.keyup={if event.key == " " { lift_key() }}
    on.focus={@is_aiming = @pressed_pointer is none}
    on.blur={
      @is_aiming = false
      lift_key()
    }
  ></canvas>
  if @is_aiming and @has_gpu == true {
    place = room.uv_of(@camera, @aim.to_f32()) * 100
    <div class="aim" style.left="{place.x}%" style.top="{place.y}%"></div>
    <p class="aim-help panel" role="status">"Arrow keys aim, Shift hurries, and Space presses."</p>
  }

  if @has_gpu == false {
    <p class="no-gpu panel" role="alert">"This page needs WebGPU."</p>
  }
}
