// The GPU, and the painter and the camera that put a world on a canvas with it.
import browser
import gpu
import graphics
import page { Rect }
import shading { Camera2d }
import ./draw/painter { Painter }
import ./draw/room
import ./eyepiece
import ./grid { Point }
import ./lens
import ./player { Player }

// It's none while a GPU is being looked for.
var has_gpu: Bool? = none
var painter: Painter? = none
pub var camera: Camera2d = room.camera_for(1)

pub live is_ready = @has_gpu == true
pub live lacks_gpu = @has_gpu == false

// A browser may take its GPU away, as after a long sleep. Only the painter is lost with it.
task find_gpu {
  loop {
    @has_gpu = await gpu.start()
    if @has_gpu == true {
      await gpu.lost()
      (@has_gpu, @painter) = (none, none)
    }

    await sleep(2s)
  }
}

// A new world's glass may have the same revision as the last one's, so it needs a new painter.
pub fn clear() { @painter = none }

pub fn paint(player: Player, canvas: HTMLCanvasElement) {
  world = player.world
  if @painter?.suits(world.glass) != true { @painter = Painter(world.glass) }
  graphics.resize_to_display(canvas, most_pixels: 3_000_000)
  @camera = room.camera_for(F32(canvas.width) / F32(max(canvas.height, 1)))
  ready = @painter else return
  ready.draw(world, player.cap_lift, canvas)
  if player.lens is some(open) and eyepiece.screen is some(close_up) {
    graphics.resize_to_display(close_up)
    ready.draw_close_up(world, player.cap_lift, open, close_up)
  }
}

// Where the lens's ring goes, in the window's pixels.
pub fn ring_around(at: Point, canvas: HTMLCanvasElement) -> Rect {
  scale = F64(canvas.client_height) / F64(@camera.size.y)
  corner = (at - lens.radius - @camera.top_left.to_f64()) * scale
  size = 2.0 * lens.radius * scale
  Rect { x: corner.x, y: corner.y, width: size, height: size }
}
