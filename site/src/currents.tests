import ./chambers { Chambers }
import ./glass { Glass }
import ./laws
import ./ledger { Ledger }

// A tank from x = 40 to 70 with its floor at y = 60, whose two halves are filled up to these rows.
fn currents_in_tank(left_level: Int, right_level: Int) -> Currents {
  var glass = Glass(), ledger = Ledger(), survey = Survey()
  glass.draw(point(40.0, 20.0), point(40.0, 60.0))
  glass.draw(point(40.0, 60.0), point(70.0, 60.0))
  glass.draw(point(70.0, 60.0), point(70.0, 20.0))
  for column in 41..69 {
    for row in (if column < 55 { left_level } else { right_level })..59 {
      ledger.pour(row * columns + column, laws.cell_of_water)
    }
  }

  survey.update(Chambers(glass), ledger, grid.zeros())
  var regions = Regions(), currents = Currents()
  regions.divide(survey, Chambers(glass))
  for _ in 0..20 { currents.step(survey, regions, []) }
  currents
}

test "level water comes to rest" {
  currents = currents_in_tank(40, 40)
  expect (currents.across + currents.down).all(speed => speed.abs() < 0.03)
}

test "water sinks on the high side, crosses below, and rises on the low side" {
  currents = currents_in_tank(35, 45)
  expect currents.at(point(45.0, 38.0)).y > 2.0
  expect currents.at(point(55.0, 52.0)).x > 2.0
  expect currents.at(point(65.0, 47.0)).y < -2.0
}
