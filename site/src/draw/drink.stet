// How the water looks. It glows where it's rich in gas, and is clear where it's flat.
import gpu
import graphics { RenderPass, Texture }
import shading { Quad, Rgb, Vec2, exp, rgb, saturate, smoothstep, sqrt, vec2 }
import ../laws
import ../ledger { Ledger, Place, carbonation }
import ../world { World }
import ./fields

// From 0 for water with no gas in it, to 1 for water that's fresh.
fn strength(ledger: Ledger, place: Place) -> F32 {
  F32(ledger.dissolved[place]) / (max(F32(ledger.water[place]), 1) * carbonation)
}

// Red is how full each cell is, and green is that times the water's strength. Blue is the
// pressure of trapped gas, as a square root so that a little of it can be seen.
pub fn field(world: World) -> Texture {
  fields.create(world.glass, cell => {
    fill = saturate(F32(world.survey.fill[cell]))
    rgb(
      fill,
      fill * strength(world.ledger, cell),
      sqrt(F32(world.ledger.pressure[cell] - laws.open_air) / 4000),
    )
  })
}

data Blob { at: Vec2, trail: Vec2, radius: F32, strength: F32 }

// Adds the drops to the field's picture as soft blobs, so that they run together in a stream.
pub fn draw_shape(edit pass: RenderPass, world: World, cells: Texture) {
  blobs = world.spray.drops.map(drop => Blob {
    at: drop.body.at.to_f32(),
    trail: drop.body.velocity.to_f32() * 0.014 + vec2(0, 0.01),
    radius: 0.35 + sqrt(F32(world.ledger.water[drop.place]) / laws.cell_of_water),
    strength: strength(world.ledger, drop.place),
  })

  pass.fill(pixel => fields.sample(cells, pixel.position_2d()))
  pass.draw_quads(
    gpu.Buffer.of(blobs),
    :add,
    blob => Quad.stroke(blob.at - blob.trail, blob.at + blob.trail, blob.radius),
    (pixel, blob) => {
      rgb(1, blob.strength, 0).with_alpha(smoothstep(1, 0, (pixel.uv * 2 - 1).length()) * 0.8)
    },
  )
}

// `across` runs from -1 to 1 over the vessel, which is deepest from front to back in its middle.
pub fn color(behind: Rgb, shape: Rgb, across: F32) -> Rgb {
  richness = saturate(shape.g / max(shape.r, 0.01))
  thickness = sqrt(saturate(1 - across * across * 0.85))
  glow = rgb(0.003, 0.012, 0.04) + rgb(0.001, 0.075, 0.075) * richness.powi(3)
  behind * rgb(0.8, 1, 1).mix(rgb(0.45, 1.1, 1.1), richness) + glow * thickness
}

// The bright line along a surface. `slope` is how much fuller the shape is just below than above.
pub fn glint(fill: F32, slope: F32) -> Rgb {
  rgb(0.5, 0.85, 0.9) * (exp(-((fill - 0.6) * 7).powi(2)) * (0.3 + saturate(slope * 1.5) * 0.6))
}
