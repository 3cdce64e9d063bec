// The mist that a cold drink gathers on the outside of its glass.
import shading { Rgb, Vec2, floor, noise, rgb, smoothstep, vec2 }
import ./vessels { Back }

// `chill` runs from 0 at room temperature to 1 at freezing.
pub fn color_at(at: Vec2, back: Back, chill: F32) -> Rgb {
  if chill * back.amount < 0.05 { return shading.black }
  patches = noise(at * vec2(0.3, 0.08)) * 0.5 + back.across * back.across * 0.6
  cover = smoothstep(0.3, 1.5, chill * (0.6 + patches)) * back.amount
  rgb(0.5, 0.7, 0.9) * (cover * (0.05 + noise(at * 5) * 0.09 + bead(at.rotate(vec2(0.6, 0.25)))))
}

// Each unit square has a bead of dew, which catches the light along its lower edge.
fn bead(at: Vec2) -> F32 {
  square = at.map(floor)
  radius = 0.04 + noise(square).powi(3) * 0.26
  offset = (at - square - 0.3 - vec2(noise(square + 31), noise(square + 57)) * 0.4) / radius
  smoothstep(1, 0.7, offset.length()) * smoothstep(-0.4, 0.9, offset.y) * 0.6
}
