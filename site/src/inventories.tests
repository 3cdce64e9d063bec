import ./grid { point }
import ./helpers { capped_jar, pressure_in_jar, run }

test "two chambers keep their own pressures" {
  var world = capped_jar()
  world.glass.draw(point(64.0, 60.0), point(76.0, 60.0))
  run(edit world, 1)
  expect pressure_in_jar(world) == 4556
  expect 1000 < world.ledger.pressure[grid.cell_at(point(70.0, 55.0))] < 2000
}
