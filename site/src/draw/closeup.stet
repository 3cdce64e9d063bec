// Draws the lens's close-up afresh, at its own scale. The water is shown cell by cell, as the world
// keeps it, and the gas has the meter's colors.
import browser
import gpu
import graphics { Frame, RenderPass }
import math
import shading { Camera2d, Quad, Rgb, Rgba, Vec2, abs, saturate, smoothstep, srgb, vec2 }
import ../fringes
import ../grid { Cell }
import ../laws
import ../lens { Lens }
import ../marks { Mark }
import ../world { World }
import ./cap
import ./drink
import ./fizz
import ./gas
import ./snacks
import ./vessels { Outline, Vessels }

const radius = F32(lens.radius)
const air_color = srgb(0x0a1020)
const spent_color = srgb(0x061038)
const dissolved_color = srgb(0x27bccb)
const trapped_color = srgb(0xf5a93e)

pub fn draw(outline: Outline, world: World, cap_lift: F64, open: Lens, canvas: HTMLCanvasElement) {
  var frame = Frame.new(canvas)
  camera = Camera2d { top_left: open.at.to_f32() - radius, size: vec2(radius, radius) * 2 }
  pixel_size = camera.size.y / F32(frame.height)
  walls = Vessels.within(edit frame, outline, camera, frame.width, frame.height)
  bubbles = open.bubbles(world)
  frame.render_to_screen(air_color, (edit pass) => {
    pass.camera = camera
    draw_cells(edit pass, world, open, pixel_size)
    draw_drops(edit pass, world, pixel_size)
    draw_walls(edit pass, walls, camera, pixel_size)
    fizz.draw_scratches(edit pass, world, pixel_size)
    snacks.draw(edit pass, world.morsels.all, pixel_size)
    draw_marks(edit pass, marks.between_cells(world, open.at), srgb(0x9ff4fa), pixel_size)
    fizz.draw_bubbles_closely(edit pass, bubbles, pixel_size)
    draw_marks(edit pass, bubbles.flat_map(marks.beside), shading.white, pixel_size)
    gas.draw_mist(edit pass, world.mist.wisps, F32(world.time()))
    cap.draw(edit pass, world, cap_lift, pixel_size)
  })
}

// A square that looks like a cell, whose water lies on its `floor`, up to `fill`. It's that very
// cell, or a fringe near it. The one at the lens's center `is_read`.
data Tile { middle: Vec2, reach: F32, floor: F32, fill: F32, water: Rgb, air: Rgb, is_read: Bool }

fn Tile.new(world: World, cell: Cell, average: F64, is_read: Bool) -> Tile {
  is_under = world.survey.is_liquid(cell) and not world.survey.is_air(cell - grid.columns)
  density = saturate(F32(drink.density_of_gas(world, cell)))
  Tile {
    middle: grid.center_of(cell).to_f32(),
    reach: 0.5,
    floor: F32(cell / grid.columns + 1),
    fill: if is_under { 1 } else { F32(world.survey.fill[cell]) },
    water: shade(drink.strength(world.ledger, cell), average),
    air: air_color.mix(trapped_color, density * density * 0.7),
    is_read,
  }
}

// The water in view differs by only a few percent, so its lead over the average is magnified.
fn shade(strength: F64, average: F64) -> Rgb {
  lead = (strength - average) * 12.0
  level = saturate(F32(0.25 + average * 0.45 + lead / (1.0 + lead.abs() * 2.0)))
  spent_color.mix(dissolved_color, level * level)
}

fn draw_cells(edit pass: RenderPass, world: World, open: Lens, pixel_size: F32) {
  cells = grid.cells_near(open.at, lens.radius + 1.0).filter(cell => not world.glass.is_solid(cell))
  wet = cells.filter(cell => world.ledger.water[cell] > 0)
  average = wet.sum(cell => drink.strength(world.ledger, cell)) / F64(max(wet.size, 1))
  tiles = cells.map(cell => Tile(world, cell, average, cell == open.cell()))

  // The water that fills a narrow corner may come from well out of view.
  edges = fringes.within(world.glass, open.at, 2.0 * lens.radius).map(fringe => Tile {
    ..Tile(world, fringe.like, average, false),
    middle: fringe.middle.to_f32(),
    reach: 0.25,
  })

  pass.draw_quads(
    gpu.Buffer.of(tiles + edges),
    :replace,
    tile => Quad.square(tile.middle, tile.reach),
    (pixel, tile) => {
      at = pixel.position_2d()

      // A fringe above or below its cell is wet if that cell's nearest row of pixels is.
      height = (tile.floor - at.y).clamp(pixel_size / 2, 1 - pixel_size / 2)
      color = if height < tile.fill { tile.water } else { tile.air }
      offset = at - tile.middle.map(shading.floor) - 0.5
      border =
        smoothstep(0.5 - pixel_size * 1.5, 0.5 - pixel_size * 0.5, offset.max_abs_component())
      color.mix(if tile.is_read { srgb(0xffe28a) } else { color * 0.6 }, border).opaque()
    },
  )
}

data Bead { at: Vec2, radius: F32, color: Rgb }

fn draw_drops(edit pass: RenderPass, world: World, pixel_size: F32) {
  beads = world.spray.drops.map(drop => {
    strength = drink.strength(world.ledger, drop.place)
    Bead {
      at: drop.body.at.to_f32(),
      radius: (F32(world.ledger.water[drop.place]) / laws.cell_of_water / F32(math.pi)).sqrt(),
      color: shade(strength, strength),
    }
  })

  pass.draw_quads(
    gpu.Buffer.of(beads),
    :alpha,
    bead => Quad.square(bead.at, bead.radius),
    (pixel, bead) => bead.color.with_alpha(
      smoothstep(0, pixel_size, bead.radius - (pixel.position_2d() - bead.at).length())
    ),
  )
}

fn draw_walls(edit pass: RenderPass, walls: Vessels, camera: Camera2d, pixel_size: F32) {
  pass.draw_quads(
    gpu.Buffer.of([camera.top_left + radius]),
    :alpha,
    middle => Quad.square(middle, radius),
    (pixel, _) => {
      at = pixel.position_2d()
      glass = vessels.wall_color(air_color, walls.slope(at))
      if at.y > F32(grid.table_top) {
        srgb(0x2a150e).opaque()
      } else {
        glass.with_alpha(smoothstep(pixel_size, -pixel_size, walls.clearance(at)))
      }
    },
  )
}

data Arrow { at: Vec2, toward: Vec2, size: F32 }

// The more gas an arrow stands for, beside the others in view, the larger it is. A few dozen units
// are only the ledger's rounding, so they stay small even if there's nothing else.
fn draw_marks(edit pass: RenderPass, all: [Mark], color: Rgb, pixel_size: F32) {
  most = max(all.map(mark => mark.gas).max() else 0, 100)
  arrows = all.map(mark => Arrow {
    at: mark.at.to_f32(),
    toward: mark.toward.to_f32(),
    size: 0.04 + (F32(mark.gas) / F32(most)).sqrt() * 0.16,
  })

  pass.draw_quads(
    gpu.Buffer.of(arrows),
    :alpha,
    arrow => Quad.square(arrow.at, arrow.size + pixel_size * 2),
    (pixel, arrow) => arrow.color_at(pixel.position_2d() - arrow.at, color, pixel_size),
  )
}

// A notched arrowhead, with a dark edge so that it shows on any water.
fn Arrow.color_at(self, offset: Vec2, color: Rgb, pixel_size: F32) -> Rgba {
  (along, across) = (offset.dot(@toward), abs(offset.cross(@toward)))
  front = (along - @size) * 0.42 + across * 0.91
  back = -along - @size * 0.45 - across * 0.4
  outside = max(front, back) / pixel_size
  air_color.mix(color, smoothstep(0.7, -0.3, outside)).with_alpha(smoothstep(1.4, 0, outside))
}

expect shade(0.85, 0.9).g < shade(0.9, 0.9).g < shade(0.92, 0.9).g
expect shade(0.2, 0.2).g < shade(0.9, 0.9).g
