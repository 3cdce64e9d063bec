// Caps. The glass treats one as a wall while it's on, and this module fits them and lets them leak.
import ./glass { Glass, Stroke, tight }
import ./grid { Cell, Point, columns }
import ./laws
import ./ledger { Ledger }
import ./regions { Regions }

const widest_cap = 34

// The cap that would close the opening at a point or just below it, if there's a wall on each side.
pub fn fit(glass: Glass, at: Point) -> Stroke? {
  for drop in 0..5 {
    cell = grid.cell_at(at + grid.point(0.0, F64(drop)))
    if glass.is_solid(cell) { return none }
    left = wall_from(glass, cell, -1) else continue
    right = wall_from(glass, cell, 1) else continue
    if right - left <= widest_cap {
      return Stroke { from: grid.center_of(left), to: grid.center_of(right) }
    }
  }

  none
}

fn wall_from(glass: Glass, start: Cell, direction: Int) -> Cell? {
  var cell = start
  while not grid.is_edge(cell) {
    if glass.is_solid(cell) { return cell }
    cell += direction
  }

  none
}

// The open cells just below a cap.
pub fn cells_under(glass: Glass, cap: Stroke) -> List<Cell> {
  var cells = List<Cell>()
  for cell in grid.cell_at(cap.from) + 1..grid.cell_at(cap.to) {
    if not glass.is_solid(cell + columns) { cells.push(cell + columns) }
  }

  cells
}

// The cells where the caps leak when they're loose.
pub fn seams(glass: Glass) -> List<Cell> {
  var cells = List<Cell>()
  for cap in glass.caps {
    for cell in grid.cell_at(cap.from) + 1..grid.cell_at(cap.to) {
      if is_seam(glass, cell) { cells.push(cell) }
    }
  }

  cells
}

fn is_seam(glass: Glass, cell: Cell) -> Bool {
  not glass.is_glass(cell)
    and not glass.is_solid(cell - columns)
    and not glass.is_solid(cell + columns)
}

// A loose cap lets through some of whatever is under it.
pub fn leak(edit ledger: Ledger, edit regions: Regions, glass: Glass) {
  claim if glass.tightness == 0 or glass.tightness == tight { identical(ledger, old ledger) }

  if not glass.are_caps_on() or glass.tightness == tight { return }
  for seam in seams(glass) {
    seep(edit ledger, edit regions, seam + columns, seam - columns, tight - glass.tightness)
  }
}

// The leak goes by the square of the slack, so that the first part of a turn gives only a hiss.
fn seep(edit ledger: Ledger, edit regions: Regions, under: Cell, over: Cell, slack: Int) {
  push = max(ledger.pressure[under] - ledger.pressure[over], 0)
  millionths_of_a_cell = push * slack * slack / 40
  gas = millionths_of_a_cell * laws.cell_of_gas / 1_000_000

  // Plain air makes up the rest, where there isn't that much of the drink's own gas.
  regions.waft_plain_air(under, over, max(gas - ledger.trapped[under], 0))
  ledger.waft(under, over, gas)
  ledger.flow(under, over, millionths_of_a_cell * laws.cell_of_water / 1_000_000)
}
