// The room: a dark bar with lamps out of focus, and a polished table.
import gpu
import graphics { Fragment, RenderPass, Texture }
import shading { Camera2d, Quad, Rgb, Vec2, abs, exp, noise, random, rgb, sin, smoothstep, vec2 }
import ../grid

const middle = F32(grid.columns) / 2
pub const table_top = F32(grid.table_top)

// The part of the world that a window of this shape shows. It leaves room for the panels, which are
// at the sides of a wide window, and at the top and bottom of a tall one.
pub fn camera_for(aspect: F32) -> Camera2d {
  height = if aspect > 1 { max(100, 152 / aspect) } else { max(160, 100 / aspect) }
  size = vec2(height * aspect, height)
  Camera2d { top_left: vec2(middle + 1, 52) - size / 2, size }
}

pub fn uv_of(camera: Camera2d, at: Vec2) -> Vec2 { (at - camera.top_left) / camera.size }

data Lamp { at: Vec2, radius: F32, color: Rgb }

const lamp_colors = [
  rgb(1, 0.45, 0.12), rgb(1, 0.62, 0.25), rgb(0.9, 0.2, 0.16), rgb(0.1, 0.5, 0.7),
]

fn lamps(time: F32) -> List<Lamp> {
  List.filled_by(64, k => {
    x = F32(k) * 4 - 56 + random(k) * 8
    is_on_garland = k % 2 == 0
    y = if is_on_garland { 24 - sin(x * 0.045 + 3.6) * 13 } else { 34 + random(k + 100) * 44 }
    twinkle = 0.8 + sin(time * 0.4 + F32(k) * 2.3) * 0.2
    brightness = (0.012 + random(k + 200).powi(2) * 0.05) * (if is_on_garland { 2 } else { 0.7 })
    Lamp {
      at: vec2(x, y + random(k + 300) * 5),
      radius: if is_on_garland { 2.6 + random(k + 400) * 1.4 } else { 3.5 + random(k + 400) * 4 },
      color: lamp_colors[if is_on_garland { k / 2 % 2 } else { k / 2 % 4 }]
        * (brightness * twinkle),
    }
  })
}

// The light on the wall follows `warmth`, which runs from -1 at freezing to 1 on a hot day.
pub fn draw_backdrop(edit pass: RenderPass, time: F32, warmth: F32) {
  extreme = if warmth < 0 { rgb(0.03, 0.075, 0.2) } else { rgb(0.4, 0.075, 0.008) }
  light = rgb(0.17, 0.05, 0.014).mix(extreme, abs(warmth))
  pass.fill(pixel => wall_color(pixel.position_2d(), light))
  pass.draw_quads(
    gpu.Buffer.of(lamps(time)),
    :add,
    lamp => Quad.square(lamp.at, lamp.radius),
    (pixel, lamp) => {
      out = (pixel.uv * 2 - 1).length()
      lamp.color.with_alpha(smoothstep(1, 0.84, out) * (0.75 + out * out * 0.35))
    },
  )
}

fn wall_color(at: Vec2, light: Rgb) -> Rgb {
  cool = ((at - vec2(middle - 22, 44)) / vec2(70, 46)).length_squared()
  warm = ((at - vec2(middle + 16, table_top + 4)) / vec2(74, 26)).length_squared()
  rgb(0.003, 0.005, 0.013) + rgb(0.004, 0.017, 0.036) * exp(-cool) + light * exp(-warm)
}

// The table mirrors the scene above it, more dimly and less sharply toward the viewer.
pub fn table_color(at: Vec2, scene: Texture, blurred: Texture, camera: Camera2d) -> Rgb {
  depth = at.y - table_top
  uv = uv_of(camera, vec2(at.x, table_top - depth))
  mirrored = scene.sample(uv).mix(blurred.sample(uv), smoothstep(0, 9, depth)).rgb()
  grain = noise(vec2(at.x * 0.03, 40 / (depth + 5) * 6)) * 0.5 + 0.7
  wood = rgb(0.022, 0.009, 0.006) * grain + rgb(0.2, 0.09, 0.04) * exp(-depth * 5)
  top = (wood + mirrored * 0.34) * exp(-depth * 0.085)
  overhang = abs(at.x - middle) - middle - depth * 0.8
  top.mix(mirrored * exp(-depth * 0.12), smoothstep(-0.1, 0.1, overhang))
}
