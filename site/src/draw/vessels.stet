// How glass looks: its walls, and the sheen on the front of a vessel.
import gpu
import graphics { Extent, Texture }
import shading { Camera2d, Quad, Rgb, Vec2, abs, rgb, saturate, smoothstep, vec2 }
import ../backs { Backs }
import ../glass { Glass }
import ../grid
import ./fields
import ./room { uv_of }

const wall_radius = F32(glass.wall_radius)
const grid_size = vec2(grid.columns, grid.rows)

// `nearness` is drawn with this many pixels to a cell, out to `reach` from the middle of a wall.
const detail = 8
const reach: F32 = 1.25

data Line { from: Vec2, to: Vec2 }

// What the GPU needs to know about the glass.
pub type Outline { lines: gpu.Buffer<Line>, backs: Texture }

pub fn Outline.new(walls: Glass) -> Outline {
  lines = walls.strokes.map(stroke => Line { from: stroke.from.to_f32(), to: stroke.to.to_f32() })
  across = Backs(walls).across
  backs = fields.create(walls, cell => {
    if across[cell] is some(part) {
      fields.pack(1.0, part, 0.0)
    } else {
      fields.pack(0.0, 0.5, 0.0)
    }
  })

  Outline { lines: gpu.Buffer.of(lines), backs }
}

// `nearness` covers an `area` of the world.
pub type Vessels { nearness: Texture, area: Camera2d, backs: Texture }

pub fn Vessels.new(edit frame: graphics.Frame, outline: Outline) -> Vessels {
  area = Camera2d { top_left: Vec2.zero(), size: grid_size }
  Vessels.within(edit frame, outline, area, grid.columns * detail, grid.rows * detail)
}

// Just the walls in one area, drawn with as many pixels as are asked for.
pub fn Vessels.within(
  edit frame: graphics.Frame,
  outline: Outline,
  area: Camera2d,
  width: Extent,
  height: Extent,
) -> Vessels {
  nearness = frame.render_to_texture(
    width,
    height,
    shading.transparent,
    (edit pass) => draw_nearness(edit pass, outline.lines, area),
    format: :r16_float,
  )
  Vessels { nearness, area, backs: outline.backs }
}

fn draw_nearness(edit pass: graphics.RenderPass, lines: gpu.Buffer<Line>, area: Camera2d) {
  pass.camera = area
  pass.draw_quads(
    lines,
    :max,
    line => Quad.square(line.from.mix(line.to, 0.5), reach + 1),
    (pixel, line) => {
      (offset, span) = (pixel.position_2d() - line.from, line.to - line.from)
      along = saturate(offset.dot(span) / max(span.length_squared(), 1e-6))
      shading.gray(reach - (offset - span * along).length()).opaque()
    },
  )
}

// The distance to the surface of the nearest wall, which is negative inside it.
pub fn Vessels.clearance(self, at: Vec2) -> F32 {
  reach - wall_radius - @nearness.sample(uv_of(@area, at)).r
}

// Which way the wall's rounded surface leans, from zero along its middle to a unit at its edge.
pub fn Vessels.slope(self, at: Vec2) -> Vec2 {
  (across, down) = (vec2(0.12, 0), vec2(0, 0.12))
  outward = vec2(
    @clearance(at + across) - @clearance(at - across),
    @clearance(at + down) - @clearance(at - down),
  )
  outward / 0.24 * saturate(1 + @clearance(at) / wall_radius)
}

// `amount` is 1 where a vessel has a back and 0 elsewhere, and `across` runs from -1 at its left
// to 1.
pub data Back { amount: F32, across: F32 }

pub fn Vessels.back(self, at: Vec2) -> Back {
  values = fields.sample(@backs, at)
  Back { amount: smoothstep(0.4, 0.6, values.r), across: (values.g * 2 - 1) / max(values.r, 0.4) }
}

// The light that the front of a vessel reflects: a tall window on the left, a lamp on the right,
// and the whole room at a glancing angle.
pub fn Back.sheen(self) -> Rgb {
  window =
    smoothstep(0.085, 0.05, abs(@across + 0.62)) + smoothstep(0.03, 0.01, abs(@across + 0.46)) * 0.5
  lamp = smoothstep(0.1, 0, abs(@across - 0.76))
  glancing = 0.12 + saturate(abs(@across)).powi(6)
  (
    rgb(0.05, 0.065, 0.075) * window + rgb(0.09, 0.045, 0.015) * lamp
      + rgb(0.018, 0.04, 0.045) * glancing
  ) * @amount
}

pub fn wall_color(behind: Rgb, slope: Vec2) -> Rgb {
  edge = saturate(slope.length()).powi(5)
  window = smoothstep(0.68, 0.3, (slope - vec2(-0.48, -0.42)).length())
  lamp = smoothstep(0.45, 0.1, (slope - vec2(0.62, 0.22)).length())
  behind * rgb(0.7, 1.1, 1)
    + rgb(0.012, 0.045, 0.045)
    + rgb(0.13, 0.3, 0.32) * edge
    + rgb(0.7, 0.9, 1) * (window * window)
    + rgb(0.8, 0.4, 0.14) * (lamp * lamp)
}
