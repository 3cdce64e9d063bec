// How bubbles and scratches look.
import gpu
import graphics { RenderPass }
import shading { Quad, Rgba, Vec2, abs, rgb, smoothstep, vec2 }
import ../bubbles { Bubble }
import ../world { World }

data Disc { at: Vec2, radius: F32 }

// A bubble that's too small to see has none.
fn disc_of(bubble: Bubble) -> Disc? {
  if bubble.radius < 0.03 { return none }
  Disc { at: bubble.body.at.to_f32(), radius: F32(bubble.radius) }
}

pub fn draw_bubbles(edit pass: RenderPass, world: World, pixel_size: F32) {
  discs = world.bubbles.free.filter_map(disc_of) + world.held_bubbles().filter_map(disc_of)
  draw_discs(edit pass, discs, pixel_size)
}

// The lens can follow even the smallest, so it shows them all.
pub fn draw_bubbles_closely(edit pass: RenderPass, bubbles: [Bubble], pixel_size: F32) {
  discs = bubbles.map(bubble => Disc {
    at: bubble.body.at.to_f32(),
    radius: max(F32(bubble.radius), pixel_size),
  })

  draw_discs(edit pass, discs, pixel_size)
}

fn draw_discs(edit pass: RenderPass, discs: [Disc], pixel_size: F32) {
  pass.draw_quads(
    gpu.Buffer.of(discs),
    :premultiplied,
    disc => Quad.square(disc.at, disc.radius + pixel_size),
    (pixel, disc) => bubble_color(
      (pixel.position_2d() - disc.at) / disc.radius,
      pixel_size / disc.radius,
    ),
  )
}

// A bubble is clear in the middle, and a mirror at its rim. `at` and `blur` are in radii.
fn bubble_color(at: Vec2, blur: F32) -> Rgba {
  out = at.length()
  rim = smoothstep(0.62 - blur, 1, out)
  window = smoothstep(0.26 + blur * 0.5, 0.08, (at - vec2(-0.36, -0.4)).length())
  lamp = smoothstep(0.35, 0.9, at.dot(vec2(0.6, 0.8)))
  light =
    rgb(0.4, 0.75, 0.85) * (rim + 0.04) + rgb(2.4, 2.6, 2.6) * window + rgb(1.2, 0.55, 0.1) * lamp
  light.with_alpha(0.25 + rim * 0.4) * smoothstep(1 + blur * 0.6, 1 - blur * 0.6, out)
}

pub fn draw_scratches(edit pass: RenderPass, world: World, pixel_size: F32) {
  pass.draw_quads(
    gpu.Buffer.of(world.scratches.all.map(scratch => scratch.at.to_f32())),
    :add,
    at => Quad.square(at, 1.3),
    (pixel, at) => {
      offset = (pixel.position_2d() - at).rotate(shading.direction(shading.noise(at) * 1.5))
      marks = nick(offset, pixel_size) + nick(offset.rotate(vec2(0.7, -1.3)), pixel_size) * 0.7
      rgb(1, 0.9, 0.75).with_alpha(marks * 0.6)
    },
  )
}

fn nick(offset: Vec2, pixel_size: F32) -> F32 {
  smoothstep(0.05 + pixel_size, 0, abs(offset.y)) * smoothstep(1.25, 0, abs(offset.x))
}
