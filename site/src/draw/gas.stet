// How gas looks once it has left the water. The real thing is invisible, so it's given the colors
// that it has on the meter.
import shading { Rgb, Vec2, floor, noise, rgb, sin, smoothstep, vec2 }

// Trapped gas is an amber haze, in which more molecules dart about as `density` goes from 0 to 1.
pub fn glow(at: Vec2, density: F32, time: F32) -> Rgb {
  if density < 0.01 { return shading.black }
  specks = molecule(at * 0.6, density, time) + molecule(at.rotate(vec2(0.6, 0.4)), density, time)
  rgb(1, 0.4, 0.05) * (density * 0.2) + rgb(1.6, 1, 0.3) * specks
}

// Each unit square may have one molecule, which bounces about inside it.
fn molecule(at: Vec2, density: F32, time: F32) -> F32 {
  square = at.map(floor)
  (luck, phase) = (noise(square), noise(square + 77))
  swing = vec2(sin(time * (4 + phase * 5) + luck * 90), sin(time * (9 - phase * 5) + phase * 90))
  nearness = smoothstep(0.13, 0.03, (square + 0.5 + swing * 0.37 - at).length())
  nearness * smoothstep(0, 0.05, density * density * 1.3 - luck)
}
