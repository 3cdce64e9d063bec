// How gas looks once it has left the water. The real thing is invisible, so it's given the colors
// that it has on the meter.
import gpu
import graphics { RenderPass }
import shading { Quad, Rgb, Vec2, floor, noise, rgb, sin, smoothstep, vec2 }
import ../mist { Wisp }

// Trapped gas is an amber haze, in which more molecules dart about as `density` goes from 0 to 1.
pub fn glow(at: Vec2, density: F32, time: F32) -> Rgb {
  if density < 0.01 { return shading.black }
  specks = molecule(at * 0.6, density, time) + molecule(at.rotate(vec2(0.6, 0.4)), density, time)
  swirl = noise(at * 0.22 + vec2(noise(at * 0.15 - time * 0.5) * 2, time * 0.4))
  haze = rgb(0.5, 0.1, 0.008).mix(rgb(1.05, 0.42, 0.02), swirl)
  haze * density + rgb(2.4, 1.8, 0.7) * specks
}

// Each unit square may have one molecule, which bounces about inside it.
fn molecule(at: Vec2, density: F32, time: F32) -> F32 {
  square = at.map(floor)
  (luck, phase) = (noise(square), noise(square + 77))
  swing = vec2(sin(time * (4 + phase * 5) + luck * 90), sin(time * (9 - phase * 5) + phase * 90))
  nearness = smoothstep(0.13, 0.03, (square + 0.5 + swing * 0.37 - at).length())
  nearness * smoothstep(0, 0.05, density * density * 1.3 - luck)
}

data Puff { at: Vec2, radius: F32, color: Rgb }

// Escaped gas is a violet smoke, which thins as it spreads.
fn Puff.new(wisp: Wisp) -> Puff {
  (at, age) = (wisp.body.at.to_f32(), F32(wisp.age))
  if wisp.is_spark {
    return Puff { at, radius: 0.26, color: rgb(1.6, 1.9, 2) * (1 - age) }
  }

  strength = smoothstep(0, 0.05, age) * (1 - age).powi(2)
  Puff { at, radius: 1.8 + age * 5, color: rgb(0.034, 0.023, 0.072) * strength }
}

pub fn draw_mist(edit pass: RenderPass, wisps: [Wisp], time: F32) {
  pass.draw_quads(
    gpu.Buffer.of(wisps.map(Puff.new)),
    :add,
    puff => Quad.square(puff.at, puff.radius),
    (pixel, puff) => {
      at = pixel.position_2d()
      strands =
        noise(vec2(at.x * 0.9 + sin(at.y * 0.3 + time * 0.9) * 1.6, at.y * 0.15 + time * 0.8))
      puff.color.with_alpha(smoothstep(1, 0, (pixel.uv * 2 - 1).length()) * (0.3 + strands * 0.7))
    },
  )
}
