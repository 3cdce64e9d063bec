// How raisins and mints look.
import gpu
import graphics { RenderPass }
import shading { Quad, Rgba, Vec2, abs, direction, noise, rgb, saturate, sin, smoothstep, vec2 }
import ../morsels { Morsel }

const toward_window = vec2(-0.6, -0.8)

data Snack { at: Vec2, radius: F32, angle: F32, is_mint: Bool }

pub fn draw(edit pass: RenderPass, all: [Morsel], pixel_size: F32) {
  snacks = all.map(morsel => Snack {
    at: morsel.body.at.to_f32(),
    radius: F32(morsel.radius),
    angle: F32(morsel.angle),
    is_mint: morsel.kind == :mint,
  })

  pass.draw_quads(
    gpu.Buffer.of(snacks),
    :alpha,
    snack => Quad.square(snack.at, snack.radius * 1.4),
    (pixel, snack) => {
      turn = direction(-snack.angle)
      at = (pixel.position_2d() - snack.at).rotate(turn) / snack.radius
      (light, blur) = (toward_window.rotate(turn), pixel_size / snack.radius)
      if snack.is_mint { mint_color(at, light, blur) } else { raisin_color(at, light, blur) }
    },
  )
}

// The height of a raisin's skin, which is creased along its length.
fn wrinkles(at: Vec2) -> F32 { abs(sin(at.y * 6 + noise(at * vec2(1.7, 1.4) + 5) * 5)) }

fn raisin_color(at: Vec2, light: Vec2, blur: F32) -> Rgba {
  height = wrinkles(at)
  out = (at / vec2(1.14, 0.86)).length() - height * 0.07
  facing = saturate(0.45 + at.dot(light) * 0.4 + (height - wrinkles(at + light * 0.05)) * 1.2)
  skin = rgb(0.025, 0.004, 0.012).mix(rgb(0.3, 0.055, 0.06), facing * (0.3 + height * 0.7))
  (skin + rgb(0.5, 0.3, 0.3) * facing.powi(7)).with_alpha(smoothstep(1 + blur, 1 - blur, out))
}

fn mint_color(at: Vec2, light: Vec2, blur: F32) -> Rgba {
  out = at.length()
  stripe =
    smoothstep(-0.1, 0.3, sin(at.y.atan2(at.x + 1e-5) * 6 + out * 4)) * smoothstep(0.2, 0.4, out)
  sugar = rgb(1.3, 1.3, 1.2).mix(rgb(0.02, 0.5, 0.12), stripe)
  (sugar * (0.75 + at.dot(light) * out * 0.45)).with_alpha(smoothstep(1 + blur, 1 - blur, out))
}
