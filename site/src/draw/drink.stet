// How the water looks. It glows turquoise where it's rich in gas, and is dark blue where it's flat.
import gpu
import graphics { RenderPass, Texture }
import shading { Quad, Rgb, Vec2, exp, rgb, saturate, smoothstep, sqrt, vec2 }
import ../grid
import ../laws
import ../ledger { Ledger, Place, carbonation }
import ../world { World }
import ./fields
import ./vessels { Back }

// From 0 for water with no gas in it, to 1 for water that's fresh.
pub fn strength(ledger: Ledger, place: Place) -> F64 {
  F64(ledger.dissolved[place]) / (max(F64(ledger.water[place]), 1.0) * F64(carbonation))
}

// How brightly fresh water glows, out of 1.
const fresh_glow = 0.7

// The differences within one drink are only a few percent, so they're magnified. That shows the
// trail of spent water that each string of bubbles leaves.
const contrast = 4.0

fn glow_of_cells(world: World) -> List<F64> {
  var glow = grid.zeros()
  for cell in world.survey.damp { glow[cell] = strength(world.ledger, cell) * fresh_glow }
  for region in world.regions.all {
    if region.kind != :drink { continue }
    cells = world.regions.cells_of(region)
    average = cells.sum(cell => strength(world.ledger, cell)) / F64(cells.size)
    for cell in cells {
      lead = (strength(world.ledger, cell) - average) * contrast
      glow[cell] = average * fresh_glow + lead / (1.0 + lead.abs() * 3.0)
    }
  }

  glow
}

// How much trapped gas is in a cell or over its water, as a square root so that a little can be
// seen.
pub fn density_of_gas(world: World, cell: grid.Cell) -> F64 {
  air = if world.survey.is_liquid(cell) { cell - grid.columns } else { cell }
  (F64(world.ledger.trapped[air]) / F64(4 * laws.cell_of_gas)).sqrt()
}

// Red is how full each cell is, green is that times the water's glow, and blue is the trapped gas.
pub fn field(world: World) -> Texture {
  glow = glow_of_cells(world)
  fields.create(world.glass, cell => {
    fill = min(world.survey.fill[cell], 1.0)
    fields.pack(fill, fill * glow[cell], density_of_gas(world, cell))
  })
}

data Blob { at: Vec2, trail: Vec2, radius: F32, glow: F32 }

// Adds the drops to the field's picture as soft blobs, so that they run together in a stream.
pub fn draw_shape(edit pass: RenderPass, world: World, cells: Texture) {
  blobs = world.spray.drops.map(drop => Blob {
    at: drop.body.at.to_f32(),
    trail: drop.body.velocity.to_f32() * 0.014 + vec2(0, 0.01),
    radius: 0.35 + sqrt(F32(world.ledger.water[drop.place]) / laws.cell_of_water),
    glow: F32(strength(world.ledger, drop.place) * fresh_glow),
  })

  pass.fill(pixel => fields.sample(cells, pixel.position_2d()))
  pass.draw_quads(
    gpu.Buffer.of(blobs),
    :add,
    blob => Quad.stroke(blob.at - blob.trail, blob.at + blob.trail, blob.radius),
    (pixel, blob) => {
      rgb(1, blob.glow, 0).with_alpha(smoothstep(1, 0, (pixel.uv * 2 - 1).length()) * 0.8)
    },
  )
}

// A vessel is deepest from front to back in its middle. Drops that overlap make white water.
pub fn color(behind: Rgb, shape: Rgb, back: Back) -> Rgb {
  glow = smoothstep(0.1, 1, shape.g / max(shape.r, 0.01))
  thickness = sqrt(saturate(1 - back.across * back.across * 0.85))
  lamplight = behind.r * 1.1 + behind.g * 0.5
  tint = rgb(0.1, 0.32, 0.95).mix(rgb(0.02, 1.05, 1.05), glow)
  foam = smoothstep(1, 6, shape.r) * 0.25 + (1 - back.amount) * 0.03
  behind * 0.18
    + tint * (lamplight + (0.04 + glow * glow * 0.11) * thickness)
    + rgb(0.6, 0.9, 1) * foam
}

// The bright line along a surface. `slope` is how much fuller the shape is just below than above.
pub fn glint(fill: F32, slope: F32) -> Rgb {
  rgb(0.5, 0.85, 0.9) * (exp(-((fill - 0.6) * 7).powi(2)) * (0.3 + saturate(slope * 1.5) * 0.6))
}
