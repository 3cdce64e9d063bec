import ../grid { Point, point }
import ../helpers { click, run }
import ../scenes { Scene }

// A point on the band of the first cap, as it's drawn. `along` runs from -1.0 to 1.0.
fn on_band(world: World, along: F64) -> Point {
  cap = Cap(world, world.glass.caps[0], world.cap_lift())
  cap.at.to_f64() + direction(cap.tilt).to_f64() * (along * F64(cap.half_width - 2))
}

test "the eraser takes a cap that's off from where it's shown, and not from its empty neck" {
  var world = Scene.still_life.lay()
  run(edit world, 1)
  click(edit world, :erase, 69.0, 18.5)
  expect world.glass.caps.size == 1
  at = on_band(world, 0.0)
  click(edit world, :erase, at.x, at.y)
  expect world.glass.caps.is_empty()
}

type Width = Int where 5 <= it <= 32
type Tenths = Int where -10 <= it <= 10

test "any part of a cap can be clicked or erased where it's drawn" (
  width: Width,
  along: Tenths,
  is_off: Bool,
  is_erased: Bool,
) {
  var world = World {}
  for x in [40.5, 40.5 + F64(width)] { world.glass.draw(point(x, 40.0), point(x, 60.0)) }
  click(edit world, :cap, 42.5, 41.5)
  if is_off { world.glass.tighten(0) }
  for _ in 0..20 { world.step() }

  at = on_band(world, F64(along) / 10.0)
  click(edit world, if is_erased { :erase } else { :cap }, at.x, at.y)
  expect world.glass.caps.size == (if is_erased { 0 } else { 1 })
  expect is_erased or world.glass.are_caps_on() == is_off
}
