// Puts the room, the water and the glass together, one pixel at a time.
import graphics { Texture }
import shading { Camera2d, Rgb, Vec2, smoothstep, vec2 }
import ./drink
import ./frost
import ./gas
import ./room { uv_of }
import ./vessels { Back, Vessels }

pub data Layers {
  time: F32,
  warmth: F32,
  camera: Camera2d,
  pixel_size: F32,
  backdrop: Texture,
  water: Texture,
  vessels: Vessels,
}

fn Layers.behind(self, at: Vec2) -> Rgb { @backdrop.sample(uv_of(@camera, at)).rgb() }

fn Layers.shape(self, at: Vec2) -> Rgb { @water.sample(uv_of(@camera, at)).rgb() }

pub fn Layers.color_at(self, at: Vec2) -> Rgb {
  back = @vessels.back(at)
  density = @shape(at).b
  air = @behind(at) * (1 - density).powi(2) + gas.glow(at, density, @time)
  front = back.sheen() + frost.color_at(at, back, -@warmth)
  @with_wall(@with_water(air, at, back) + front, at)
}

fn Layers.with_water(self, air: Rgb, at: Vec2, back: Back) -> Rgb {
  shape = @shape(at)
  if shape.r < 0.25 { return air }

  // A round glass of water is a lens, which shows the room from right to left.
  bent = at - vec2(back.across * 20 + back.across.powi(3) * 16, 0)
  slope = @shape(at + vec2(0.1, 0.25)).r - @shape(at - vec2(0.1, 0.25)).r
  water = drink.color(@behind(bent), shape, back) + drink.glint(shape.r, slope)
  air.mix(water, smoothstep(0.42, 0.52, shape.r))
}

fn Layers.with_wall(self, color: Rgb, at: Vec2) -> Rgb {
  cover = smoothstep(@pixel_size, -@pixel_size, @vessels.clearance(at))
  if cover <= 0 { return color }
  slope = @vessels.slope(at)
  color.mix(vessels.wall_color(@behind(at - slope * 9), slope), cover)
}
