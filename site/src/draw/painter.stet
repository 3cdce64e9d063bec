// Draws a frame: the room, then what's on the table, and then the table itself.
import browser
import graphics { Frame, RenderPass, Texture }
import shading { Camera2d, Rgb, Vec2, exp, transparent }
import ../glass { Glass }
import ../laws
import ../lens { Lens }
import ../world { World }
import ./cap
import ./closeup
import ./drink
import ./fizz
import ./gas
import ./layers { Layers }
import ./room
import ./snacks
import ./vessels { Outline, Vessels }

// A painter is made for one shape of the glass, which seldom changes.
pub type Painter { outline: Outline, revision: Int }

pub fn Painter.new(glass: Glass) -> Painter {
  Painter { outline: Outline(glass), revision: glass.revision }
}

pub fn Painter.suits(self, glass: Glass) -> Bool { @revision == glass.revision }

pub fn Painter.draw(self, world: World, cap_lift: F64, canvas: HTMLCanvasElement) {
  time = F32(world.time())
  warmth = F32(world.ledger.celsius) / laws.room_temperature - 1
  var frame = Frame.new(canvas)
  camera = room.camera_for(F32(frame.width) / F32(frame.height))
  backdrop = frame.render_to_texture(
    frame.width.ceil_div(2),
    frame.height.ceil_div(2),
    transparent,
    (edit pass) => {
      pass.camera = camera
      room.draw_backdrop(edit pass, time, warmth)
    },
  )

  cells = drink.field(world)
  water = frame.render_to_texture(frame.width, frame.height, transparent, (edit pass) => {
    pass.camera = camera
    drink.draw_shape(edit pass, world, cells)
  })

  layers = Layers {
    time,
    warmth,
    water,
    camera,
    pixel_size: camera.size.y / F32(frame.height),
    backdrop,
    vessels: Vessels(edit frame, @outline),
  }

  scene = frame.render_to_texture(frame.width, frame.height, transparent, (edit pass) => {
    pass.camera = camera
    pass.fill(pixel => layers.color_at(pixel.position_2d()))
    fizz.draw_scratches(edit pass, world, layers.pixel_size)
    snacks.draw(edit pass, world.morsels.all, layers.pixel_size)
    fizz.draw_bubbles(edit pass, world, layers.pixel_size)
    gas.draw_mist(edit pass, world.mist.wisps, time)
    cap.draw(edit pass, world, cap_lift, layers.pixel_size)
  })

  finish(frame, scene, camera)
}

pub fn Painter.draw_close_up(
  self,
  world: World,
  cap_lift: F64,
  open: Lens,
  canvas: HTMLCanvasElement,
) {
  closeup.draw(@outline, world, cap_lift, open, canvas)
}

fn finish(take frame: Frame, scene: Texture, camera: Camera2d) {
  blurred = frame.render_to_texture(320, 200, transparent, (edit pass) => {
    pass.fill(pixel => blur(scene, pixel.uv, camera))
  })

  frame.render_to_screen(shading.black, (edit pass) => {
    pass.camera = camera
    pass.fill(pixel => {
      at = pixel.position_2d()
      halo = blurred.sample(pixel.uv).rgb()
      light = if at.y > room.table_top {
        room.table_color(at, scene, blurred, camera)
      } else {
        scene.sample(pixel.uv).rgb() + halo * halo * 0.3
      }

      vignette = 1.5 - (pixel.uv - 0.5).length_squared() * 1.4

      // A little grain keeps the dark wall from showing bands.
      grain = 0.97 + shading.noise(shading.vec2(pixel.x, pixel.y) * 0.9) * 0.06
      (light * (vignette * grain)).map(film_curve)
    })
  })
}

const blur_samples = 24

// Averages a spiral of samples from the cells around a point.
fn blur(scene: Texture, uv: Vec2, camera: Camera2d) -> Rgb {
  var sum = shading.black
  for k in 0..blur_samples {
    offset = shading.direction(F32(k) * 2.4) * (0.2 + F32(k) * 1.3 / blur_samples)
    sum += scene.sample(uv + offset / camera.size).rgb()
  }

  sum / blur_samples
}

// Deepens the shadows, and lets bright colors fade gently to white.
fn film_curve(light: F32) -> F32 { (1 - exp(max(light, 1e-5) * -1.5)).pow(1.3) }
