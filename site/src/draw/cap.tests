import ../grid { Point, point }
import ../helpers { run }
import ../scenes { Scene }
import ../tools { Gesture }

// A point on the band of the first cap, as it's drawn. `along` runs from -1.0 to 1.0.
fn on_band(world: World, along: F64) -> Point {
  cap = Cap(world, world.glass.caps[0])
  cap.at.to_f64() + direction(cap.tilt).to_f64() * (along * F64(cap.half_width - 2))
}

test "the eraser takes a cap that's off from where it's shown, and not from its empty neck" {
  var world = Scene.still_life.lay()
  run(edit world, 1)
  _ = Gesture(edit world, :erase, point(69.0, 18.5))
  expect world.glass.caps.size == 1
  _ = Gesture(edit world, :erase, on_band(world, 0.0))
  expect world.glass.caps.is_empty()
}
