// Moves the gas that has left the water. It escapes from the sky, and spreads through a pocket.
import ./chambers { Chamber, Chambers }
import ./grid { Cell, columns }
import ./laws
import ./ledger { Ledger }
import ./overhangs
import ./regions { Regions }
import ./survey { Survey }

// In each tick, a surface passes one part in this many of its excess. That's slow beside what a few
// scratches do, which is why a smooth glass keeps its fizz.
const breath_parts = 1500

pub fn set_pressures(edit ledger: Ledger, regions: Regions) {
  claim every cell: Cell {
    if regions.has(cell) { ledger.pressure[cell] == regions.around(cell).pressure }
  }

  for cell in 0..grid.cell_count {
    if regions.has(cell) { ledger.set_pressure(cell, regions.around(cell).pressure) }
  }
}

// Trades gas across each surface, unless the air over it is in a hollow that's `brimful`.
pub fn breathe(edit ledger: Ledger, survey: Survey, brimful: Set<Cell>) {
  for cell in survey.liquid {
    above = cell - columns
    if survey.is_air(above) and not brimful.has(above) {
      ledger.breathe(cell, above, ledger.excess(cell).abs() / breath_parts)
    }
  }
}

// Evens out the gas in each pocket.
pub fn spread(edit ledger: Ledger, regions: Regions) {
  for region in regions.all {
    if region.kind == :pocket { share_out(edit ledger, regions.cells_of(region)) }
  }
}

fn share_out(edit ledger: Ledger, cells: [Cell]) {
  (first, rest) = (cells[0], cells[1..])
  for cell in rest { ledger.waft(cell, first, ledger.trapped[cell]) }
  share = ledger.trapped[first] / cells.size
  for cell in rest { ledger.waft(first, cell, share) }
}

// A tight chamber's water passes one part in this many of its excess in a tick. It goes faster the
// more room it has to fill, so that any bottle is hushed in about half a minute.
const fastest_hush = 420
const slowest_hush = 5000

// It stops taking gas in when it's a tenth of its volume short of its limit. A drink is never quite
// even, and filling its weakest water would lower the pressure until its strongest fizzed again.
const hush_margin = laws.cell_of_gas / laws.cell_of_water / 10

// A real bottle takes hours to settle. To hurry that, all the water in a tight chamber trades gas
// with the space above it, and not just its surface. Gas that has no room goes back soonest.
pub fn hush(edit ledger: Ledger, chamber: Chamber) {
  space = chamber.cells.size * laws.cell_of_water
  (parts, margin) = if chamber.inventory.is_squeezed {
    (fastest_hush, 0)
  } else {
    (min(fastest_hush * space / max(chamber.inventory.held.room, 1), slowest_hush), hush_margin)
  }

  top = chamber.cells[0]
  richest = chamber.cells.max_by(cell => ledger.trapped[cell]) else top
  for cell in chamber.cells {
    excess = ledger.excess(cell)
    shortfall = -excess - ledger.water[cell] * margin
    if excess > 0 { ledger.breathe(cell, top, excess / parts) }
    if shortfall > 0 { ledger.breathe(cell, richest, shortfall / parts) }
  }
}

pub fn vent(edit ledger: Ledger, regions: Regions) {
  for cell in regions.cells_of(regions.sky()) {
    if ledger.trapped[cell] > 0 { ledger.vent(cell) }
  }
}

// Lifts loose gas out of the liquid. Where it has no way up, it gathers until it can push a cell's
// water down, and so begins a new pocket, unless it's in a chamber that has no room for one.
pub fn surface(edit ledger: Ledger, survey: Survey, chambers: Chambers) {
  for cell in survey.liquid {
    gas = ledger.trapped[cell]
    if gas == 0 { continue }
    if survey.air_beside(cell) is some(air) {
      ledger.waft(cell, air, gas)
    } else if overhangs.way_up(chambers, cell) is some(outlet) {
      ledger.waft(cell, outlet, gas)
    } else if survey.is_liquid(cell + columns) and fills_cell(gas, ledger.pressure[cell]) {
      if chambers.around(cell)?.inventory.held.room != 0 {
        ledger.flow(cell, cell + columns, ledger.water[cell])
      }
    }
  }
}

fn fills_cell(gas: Size, pressure: laws.Pressure) -> Bool {
  gas * laws.open_air >= laws.cell_of_gas * pressure
}
