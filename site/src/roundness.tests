import ./grid { Point, point }
import ./helpers { run }
import ./scenes { Scene }
import ./tools { Gesture, Tool }
import ./world { World }

// Presses at the first point, and lets go at the last.
fn drag(edit world: World, tool: Tool, path: [Point]) {
  var gesture = Gesture(edit world, tool, path[0])
  for at in path { gesture.move(edit world, at) }
  gesture.finish(edit world)
}

fn is_shaded(world: World, at: Point) -> Bool { measure(world.glass)[grid.cell_at(at)] is not none }

// Clicks with Scratch, and says whether that made one.
fn scratch(edit world: World, at: Point) -> Bool {
  before = world.scratches.all.size
  drag(edit world, :scratch, [at])
  world.scratches.all.size > before
}

// The free bubbles that are on their way up from a place.
fn string_over(world: World, at: Point) -> Int {
  world.bubbles.free.count(bubble => {
    bubble.body.at.x.is_near(at.x, 2.5) and at.y - 12.0 < bubble.body.at.y < at.y
  })
}

test "a bottle with a small hole spurts, keeps its sheen, and can be scratched above the hole" {
  set_time_limit(4m)
  var world = Scene.still_life.lay()
  drag(edit world, :erase, [point(83.0, 70.0)])
  run(edit world, 1)
  expect world.ledger.spilled > 0
  for y in 19..85 { expect is_shaded(world, point(69.0, F64(y))) }

  var unscratched = copy world
  expect scratch(edit world, point(66.0, 55.0)) and world.scratches.all.size == 7
  run(edit world, 2)
  run(edit unscratched, 2)
  expect world.scratches.all[6].pit.radius() > 0.0
  expect string_over(world, point(66.0, 55.0)) > string_over(unscratched, point(66.0, 55.0))
}
