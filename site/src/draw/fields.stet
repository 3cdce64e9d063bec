// A field is a texture with a pixel for each cell. It holds three numbers from 0 to 1, and its
// alpha is 0 inside a wall. Dividing by that alpha carries the numbers right up to the glass, which
// hides the steps of the grid.
import graphics { Sampler, Texture }
import shading { Rgb, Vec2, vec2 }
import ../glass { Glass }
import ../grid { Cell }

const sampler = Sampler { repeats: false, srgb: false, mipmaps: false }

pub fn pack(red: F64, green: F64, blue: F64) -> u32 {
  to_byte(red) | (to_byte(green) << 8) | (to_byte(blue) << 16) | 0xff00_0000
}

fn to_byte(value: F64) -> u32 { u32((value * 255.0 + 0.5).to_int_clamped(0, 255)) }

pub fn create(glass: Glass, packed: fn(Cell) -> u32) -> Texture {
  var pixels = List.filled(grid.cell_count, u32(0))
  for cell in 0..grid.cell_count {
    if not glass.is_solid(cell) { pixels[cell] = packed(cell) }
  }

  graphics.create_texture(pixels, grid.columns, sampler: sampler)
}

pub fn sample(field: Texture, at: Vec2) -> Rgb {
  blend = field.sample(at / vec2(grid.columns, grid.rows))
  blend.rgb() / max(blend.a, 0.004)
}
