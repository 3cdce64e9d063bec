import ./helpers { depth_at, empty_jar, full_jar, run }

test "poured water collects in a jar, and settles level" {
  var world = empty_jar()
  for _ in 0..120 {
    world.pour(point(68.0, 55.0), 54)
    world.step()
  }

  run(edit world, 6)
  expect world.spray.drops.is_empty() and world.ledger.spilled == 0
  for column in 65..75 { expect depth_at(world, column).is_near(10.8, 0.2) }
}

test "water that's poured against a jar's floor spreads out as fast as it comes" {
  var world = full_jar()
  for _ in 0..30 {
    world.pour(point(70.0, 68.5), 120)
    world.step()
  }

  expect world.ledger.poured == 1_900_000 + 30 * 19_998
  expect world.spray.drops.count(drop => drop.body.at.y > 60.0) < 30
}

test "a jar with a pinhole is filled from inside no faster than the water gets out" {
  var world = full_jar()
  world.glass.draw(point(64.0, 49.5), point(69.5, 49.5))
  world.glass.draw(point(71.5, 49.5), point(76.0, 49.5))
  inside = grid.cells_near(point(70.0, 60.0), 12.0).filter(cell => {
    at = grid.center_of(cell)
    65.0 < at.x < 75.0 and 50.0 < at.y < 69.0
  })

  for _ in 0..5 * 60 {
    world.pour(point(70.0, 62.0), 130)
    world.step()
    expect inside.sum(cell => world.ledger.water[cell]) < 240 * cell_of_water
  }

  expect inside.size == 190 and world.ledger.poured > 400 * cell_of_water
}

test "water that's poured just outside a closed jar stays outside" {
  var world = empty_jar()
  world.glass.draw(point(64.0, 44.0), point(76.0, 44.0))

  // This wall is only one cell thick, from x = 70 to 71, and the spout is right against it.
  world.glass.draw(point(70.5, 44.0), point(70.5, 70.0))
  world.glass.erase(point(64.0, 60.0), 2.0)
  for _ in 0..60 {
    world.pour(point(69.95, 50.0), 60)
    world.step()
  }

  expect world.ledger.poured > 0
  for column in 71..76 { expect depth_at(world, column) == 0.0 }
}

test "a jar with a hole in its side drains down to the hole" {
  var world = full_jar()
  world.glass.erase(point(76.0, 60.0), 1.0)
  run(edit world, 1)
  expect world.spray.drops.any(drop => drop.body.at.x > 82.0)
  run(edit world, 7)
  expect 6.0 < depth_at(world, 68) < 9.0
}

test "a wall that's drawn through the water pushes it aside" {
  var world = full_jar()
  world.glass.draw(point(70.0, 55.0), point(70.0, 64.0))
  run(edit world, 4)
  expect world.ledger.water[grid.cell_at(point(70.0, 60.0))] == 0
  expect depth_at(world, 66).is_near(21.2, 0.3)
}

test "a film of water across a jar's mouth can't hold pressure in" {
  var world = helpers.capped_jar()
  run(edit world, 3)
  world.glass.tighten(0)
  for column in 65..75 { world.ledger.pour(46 * columns + column, cell_of_water) }
  run(edit world, 1)
  expect world.regions.around(46 * columns + 70).kind != :pocket
  expect helpers.pressure_in_jar(world) < 1050
}

test "in still water, gas passes to a flat cell from each of the four around it" {
  var world = full_jar(), untouched = full_jar()
  cell = grid.cell_at(point(70.0, 60.0))
  world.ledger.breathe(cell, 0, 3 * laws.cell_of_gas)
  for _ in 0..10 {
    world.step()
    untouched.step()
  }

  expect world.ledger.dissolved[cell] > 2 * laws.cell_of_gas
  for other in grid.neighbors(cell) {
    expect world.ledger.dissolved[other] < untouched.ledger.dissolved[other] - laws.cell_of_gas / 10
  }
}

test "in still water, the diffusion that's noted is all that each cell gains or loses" {
  var world = helpers.scratched_jar()
  run(edit world, 2)
  before = copy world.ledger
  step(edit world.ledger, edit world.spray, edit world.diffusion, world.survey, Currents())
  (left, up) = (world.diffusion.left, world.diffusion.up)
  expect left.any(gas => gas > 1000) and up.any(gas => gas < -1000)
  for cell in world.survey.liquid.filter(cell => grid.center_of(cell).y > 53.0) {
    gain = left[cell + 1] + up[cell + columns] - left[cell] - up[cell]
    expect world.ledger.dissolved[cell] == before.dissolved[cell] + gain
  }
}
