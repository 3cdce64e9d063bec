// Finds the two pressures of each region.
//
// The driving pressure moves the water, and goes only by the air that's in the region or on it. The
// other is what the bubbles and the meter go by. In a chamber that's the chamber's, and in the open
// it differs only in leaving out a drink's bells.
import ./chambers { Chambers }
import ./grid { Cell, columns }
import ./laws { Pressure, open_air }
import ./ledger { Ledger }
import ./plain_air { PlainAir }
import ./regions { Region, Regions }
import ./survey { Survey }

// It spreads each pocket's plain air on the way.
pub fn find(
  edit regions: Regions,
  edit plain_air: PlainAir,
  survey: Survey,
  ledger: Ledger,
  chambers: Chambers,
) {
  proved require survey.agrees_with(chambers) and regions.keep_within(chambers)
  proved require every cell: Cell { survey.is_solid(cell) or regions.has(cell) }
  claim regions.keep_within(chambers)
  claim every cell: Cell {
    if chambers.around(cell) is some(chamber) {
      regions.has(cell) and regions.around(cell).pressure == chamber.inventory.pressure
    }
  }

  for k in 0..regions.all.size {
    if regions.all[k].kind != :pocket { continue }
    pressure = in_pocket(edit plain_air, survey, ledger, regions.cells_of(regions.all[k]))
    regions.set_driving_pressure(k, pressure)
  }

  for k in 0..regions.all.size {
    if regions.all[k].kind != :drink { continue }
    regions.set_driving_pressure(k, with_bells(survey, regions, regions.all[k]))
  }

  for k in 0..regions.all.size {
    chamber = chambers.around(regions.top_of(regions.all[k]))
    regions.set_pressure(
      k,
      chamber?.inventory.pressure else without_bells(survey, regions, regions.all[k]),
    )
  }
}

fn in_pocket(edit plain_air: PlainAir, survey: Survey, ledger: Ledger, cells: [Cell]) -> Pressure {
  (air, room) = plain_air.spread(survey, cells)
  gas = cells.sum(cell => ledger.trapped[cell]) + air.to_int_clamped(0)
  laws.pressure_of(gas, (room * F64(laws.cell_of_water)).to_int_clamped(0), ledger.celsius)
}

// The average pressure on all of a drink's surface, even under a bell.
fn with_bells(survey: Survey, regions: Regions, drink: Region) -> Pressure {
  cells = regions.cells_of(drink)
  if average_over(survey, regions, cells) is some(pressure) { return pressure }
  for cell in cells {
    if survey.air_beside(cell) is some(air) { return regions.around(air).driving_pressure }
  }

  // With no air beside it, the drink fills a chamber, and nothing pushes on it.
  open_air
}

// A bell is a pocket which the drink hides from above, so its gas is only holding up the water over
// it. A drink's own weight is too small to count, as it is in a real glass.
fn without_bells(survey: Survey, regions: Regions, region: Region) -> Pressure {
  if region.kind != :drink { return region.driving_pressure }
  cells = regions.cells_of(region)
  var tops = List<Cell?>.filled(columns, none)
  for cell in cells {
    tops[cell % columns] = min(cell, tops[cell % columns] else cell)
  }

  in_view = Set.of(tops.filter_map(top => top.map(cell => regions.number_at(cell - columns))))
  surface = cells.filter(
    cell => survey.is_air(cell - columns) and in_view.has(regions.number_at(cell - columns))
  )
  average_over(survey, regions, surface) else region.driving_pressure
}

// Air that has fewer cells than this counts for less in a drink's pressure.
const large_pocket = 100

// The average pressure of the air that's just above any of these cells.
fn average_over(survey: Survey, regions: Regions, cells: [Cell]) -> Pressure? {
  var total = 0, surface = 0
  for cell in cells {
    if survey.is_air(cell - columns) {
      air = regions.around(cell - columns)
      total += air.driving_pressure * min(air.size(), large_pocket)
      surface += min(air.size(), large_pocket)
    }
  }

  if surface > 0 { total / surface } else { none }
}

// How much harder some air presses than the drink beside it, in atmospheres. A pocket of a few
// cells is too stiff a spring for the length of a tick, so its push is weakened. A chamber's
// pressure makes it stiffer still, and keeps it there to bounce.
pub fn push_of(air: Region, drink: Region) -> F64 {
  difference = F64(air.driving_pressure - drink.driving_pressure) / F64(open_air)
  size = F64(air.size())
  bars = if air.is_in_chamber { F64(air.pressure) / F64(open_air) } else { 1.0 }
  difference * size / (size + 8.0 * bars * bars)
}
