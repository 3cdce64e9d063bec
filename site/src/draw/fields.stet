// A field is a texture with a pixel for each cell. It holds three numbers from 0 to 1, and its
// alpha is 0 inside a wall. Dividing by that alpha carries the numbers right up to the glass, which
// hides the steps of the grid.
import graphics { Sampler, Texture }
import shading { Rgb, Vec2, vec2 }
import ../glass { Glass }
import ../grid { Cell }

const sampler = Sampler { repeats: false, srgb: false, mipmaps: false }

pub fn create(glass: Glass, values: fn(Cell) -> Rgb) -> Texture {
  var pixels = List.filled(grid.cell_count, u32(0))
  for cell in 0..grid.cell_count {
    if not glass.is_solid(cell) { pixels[cell] = values(cell).opaque().to_bytes() }
  }

  graphics.create_texture(pixels, grid.columns, sampler: sampler)
}

pub fn sample(field: Texture, at: Vec2) -> Rgb {
  blend = field.sample(at / vec2(grid.columns, grid.rows))
  blend.rgb() / max(blend.a, 0.004)
}
