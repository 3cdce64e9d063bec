import ./grid { point }
import ./helpers { capped_jar, pressure_in_jar, run }

test "a jar is a chamber for as long as its cap is on, however loosely" {
  var glass = capped_jar().glass
  tightness = each(100, 5, 0)
  glass.tighten(tightness)
  sizes = Chambers(glass).all.map(chamber => chamber.cells.size)
  expect if tightness > 0 { sizes == [220] } else { sizes.is_empty() }
}

test "two chambers keep their own pressures" {
  var world = capped_jar()
  world.glass.draw(point(64.0, 60.0), point(76.0, 60.0))
  run(edit world, 1)
  expect pressure_in_jar(world) == 4556
  expect 1000 < world.ledger.pressure[grid.cell_at(point(70.0, 55.0))] < 2000
}

test "a loose cap leaves its own chamber leaky, and no other" {
  var glass = capped_jar().glass
  glass.draw(point(64.0, 60.0), point(76.0, 60.0))
  chambers = Chambers(glass)
  expect chambers.all.map(chamber => chamber.is_tight(glass)) == [true, true]
  glass.tighten(95)
  expect chambers.all.map(chamber => chamber.is_tight(glass)) == [false, true]
}
