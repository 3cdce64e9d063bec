// The canvas, and its frames. Each one passes the viewer's touches and the clock to the player, and
// shows what comes of them.
import browser
import ./controls
import ./easel
import ./eyepiece
import ./keyboard { Cursor }
import ./player { Player, Touch }
import ./pointer
import ./readings { Gauge, Tally }
import ./spots
import ./touches

// Figures that changed on every frame would be a blur.
const ms_between_readings = 120.0

pub var tally = Tally {}
pub var gauge: Gauge? = none
pub var is_lens_in_drink = false
pub var has_caps = false
var can_player_undo = false
var screen: HTMLCanvasElement? = none

pub live can_undo = @can_player_undo and easel.is_ready

task play {
  run while @screen is some(canvas)
  restart on controls.scenes_chosen

  var player = Player(controls.scene.lay())
  controls.show_tightness(player.world.glass.tightness)
  @can_player_undo = false
  easel.clear()

  var last_frame = await Window.next_frame(), next_reading = 0.0
  loop {
    now = await Window.next_frame()
    seconds = (now - replace(edit last_frame, now)) / 1000.0
    if not easel.is_ready { continue }

    touched = touches.take_all()
    obey_viewer(edit player, touched)
    player.play(seconds, controls.pace)
    easel.paint(player, canvas)
    eyepiece.place(player.lens.map(open => easel.ring_around(open.at, canvas)))
    if now >= next_reading or not touched.is_empty() or controls.pace != :full {
      take_readings(player)
      next_reading = now + ms_between_readings
    }
  }
}

// Presses mustn't pile up unseen while there's no picture, since there's no redo.
pub fn undo() {
  if easel.is_ready { touches.send(:undo) }
}

fn obey_viewer(edit player: Player, touched: [Touch]) {
  player.set_conditions(controls.celsius, controls.tightness)
  for touch in touched { player.apply(touch) }
  @has_caps = not player.world.glass.caps.is_empty()
  @can_player_undo = player.can_undo()
  controls.show_tightness(player.world.glass.tightness)
}

fn take_readings(player: Player) {
  world = player.world
  drink = if player.lens is some(open) { spots.drink_at(world, open.cell()) } else { none }
  @tally = Tally.of(world.ledger)
  @is_lens_in_drink = drink is not none
  @gauge = if @is_lens_in_drink { drink } else { Gauge.of(world.ledger, world.regions) }
  eyepiece.read(player.lens, world)
}

pub view Stage() {
  <canvas
    role="application"
    tabindex="0"
    aria-label="Glassware on a table, in which bubbles rise through sparkling water."
    on.mount={@screen = element}
    on.pointerdown={pointer.press(event)}
    on.pointermove={pointer.move(event)}
    on.pointerup={pointer.lift(event)}
    on.pointercancel={pointer.lift(event)}
    on.keydown={keyboard.press_key(event)}
    on.keyup={keyboard.lift_key(event)}
    on.focus={keyboard.focus()}
    on.blur={keyboard.blur()}
  ></canvas>
  <Cursor/>
  if easel.lacks_gpu {
    <p class="no-gpu panel" role="alert">"This page needs WebGPU."</p>
  }
}
