import ./grid { point }
import ./helpers { full_jar, pressure_in_jar, run }

test "gas escapes from an open jar, and builds no pressure" {
  var world = full_jar()
  run(edit world, 2)
  expect world.ledger.escaped > 2 * laws.cell_of_gas and pressure_in_jar(world) == 1000
}

test "a lid of glass keeps the gas in, until it's broken" {
  var world = full_jar()
  world.glass.draw(point(64.0, 44.0), point(76.0, 44.0))
  run(edit world, 5)

  // There are 50 cells of room, so 50 cells of gas would add 1000 millibars at the next step.
  added = world.ledger.trapped.sum() * 20 / laws.cell_of_gas
  expect world.ledger.escaped == 0 and added > 100
  world.step()
  expect (pressure_in_jar(world) - 1000 - added).abs() <= 1

  world.glass.erase(point(70.0, 44.0), 1.0)
  world.step()
  expect world.ledger.escaped > 5 * laws.cell_of_gas and pressure_in_jar(world) == 1000
}

test "a sealed jar with no room at all holds its gas in" {
  var world = full_jar()
  world.glass.draw(point(64.0, 50.0), point(76.0, 50.0))
  run(edit world, 2)
  expect pressure_in_jar(world) == 4556
}

test "gas that's trapped on one side of a jar pushes the water up the other" {
  var world = full_jar()
  world.glass.draw(point(64.0, 44.0), point(72.0, 44.0))
  world.glass.draw(point(72.0, 44.0), point(72.0, 64.0))
  run(edit world, 4)
  expect helpers.depth_at(world, 74) > helpers.depth_at(world, 67) + 3.0
}

test "no gas is ever counted as trapped in an open jar" {
  var world = helpers.scratched_jar()
  for _ in 0..300 {
    world.step()
    expect world.ledger.trapped.sum() == 0
  }
}

test "an upturned cup keeps its air as the water rises around it" {
  var world = helpers.empty_jar()
  world.glass.draw(point(64.0, 58.0), point(70.0, 58.0))
  world.glass.draw(point(70.0, 58.0), point(70.0, 65.0))
  for _ in 0..300 {
    world.pour(point(73.0, 47.0), 24)
    world.step()
  }

  expect world.survey.is_liquid(grid.cell_at(point(73.0, 57.0)))
  expect world.survey.is_air(grid.cell_at(point(67.0, 61.0)))
}
