// How a cap looks: a ribbed band of red metal, with a pressure dial on top.
import gpu
import graphics { RenderPass }
import shading { Quad, Rgb, Rgba, Vec2, abs, direction, rgb, saturate, sin, smoothstep, vec2 }
import ../glass { Stroke, tight }
import ../world { World }

const dial_center = vec2(0, -6.1)
const dial_radius: F32 = 3.2

// `twist` is 1 when it's tight, and `bars` is what its dial reads.
data Cap { at: Vec2, half_width: F32, tilt: F32, twist: F32, bars: F32 }

fn Cap.new(world: World, span: Stroke, lift: F64) -> Cap {
  place = world.place_of_cap(span, lift)
  along = (place.to - place.from).to_f32()
  Cap {
    at: place.middle().to_f32(),
    half_width: along.length() / 2 + 2,
    tilt: along.y.atan2(along.x),
    twist: F32(world.glass.tightness) / tight,
    bars: F32(world.pressure_on(span)) / 1000,
  }
}

pub fn draw(edit pass: RenderPass, world: World, lift: F64, pixel_size: F32) {
  pass.draw_quads(
    gpu.Buffer.of(world.glass.caps.map(span => Cap(world, span, lift))),
    :alpha,
    cap => Quad.rectangle(cap.at, vec2(cap.half_width * 2 + 2, 20), cap.tilt),
    (pixel, cap) => cap.color_at(
      (pixel.position_2d() - cap.at).rotate(direction(-cap.tilt)),
      pixel_size,
    ),
  )
}

fn Cap.color_at(self, at: Vec2, pixel_size: F32) -> Rgba {
  band = (at.abs() - vec2(@half_width - 0.7, 1.6)).max(Vec2.zero()).length() - 0.7
  stalk = max(abs(at.x) - 0.6, abs(at.y + 2.8) - 1)
  dial = (at - dial_center).length() - dial_radius
  color = if band < pixel_size {
    @band_color(at)
  } else {
    dial_color((at - dial_center) / dial_radius, @bars)
  }

  color.with_alpha(smoothstep(pixel_size, -pixel_size, min(band, min(stalk, dial))))
}

fn Cap.band_color(self, at: Vec2) -> Rgb {
  across = (at.x / @half_width).clamp(-0.99, 0.99)
  ribs = sin(across.asin() * @half_width * 6 + @twist * 60) * smoothstep(1.5, 1.2, abs(at.y + 0.1))
  window = smoothstep(0.3, 0, abs(across + 0.5))
  groove = smoothstep(0.2, 0.05, abs(at.y - 1.6))
  metal = rgb(0.42, 0.025, 0.02) * (1.1 - across * across * 0.8) + rgb(0.8, 0.3, 0.25) * window
  metal * ((1 + ribs * 0.4) * (1 - groove * 0.7))
}

// The scale runs from 1 bar to 7, and `at` is in radii of the dial.
fn dial_color(at: Vec2, bars: F32) -> Rgb {
  out = at.length()
  reading = 4 + at.x.atan2(1e-5 - at.y) / radians_per_bar
  scale = smoothstep(0.12, 0.08, abs(out - 0.66)) * smoothstep(3.15, 3.05, abs(reading - 4))
  marks = smoothstep(0.14, 0.06, abs(reading - reading.round())) * scale
  pointing = vec2(0, -1).rotate(direction((min(bars, 7.3) - 4) * radians_per_bar))
  needle = (at - pointing * at.dot(pointing).clamp(-0.15, 0.7)).length()
  face = rgb(1, 0.85, 0.6).mix(rgb(1, 0.15, 0.02), scale * saturate((reading - 2) / 4))
  ink = max(marks, smoothstep(0.08, 0.04, min(needle, out - 0.07)))
  brass = rgb(0.5, 0.28, 0.07) * (1.1 + at.dot(vec2(-0.5, -0.5)))
  face.mix(rgb(0.02, 0.01, 0.01), ink).mix(brass, smoothstep(0.82, 0.86, out))
}

const radians_per_bar: F32 = 0.75
