// Moves water from cell to cell, and with it the gas that's dissolved in it.
import ./chambers { Chambers }
import ./currents { Currents }
import ./glass { Glass }
import ./grid { Cell, Point, columns, point, tick }
import ./laws { cell_of_water }
import ./ledger { Ledger }
import ./paths
import ./spray { Spray }
import ./survey { Survey }

// Water that rises through a surface faster than this flies off.
const splash_speed = 22.0

// Less water than this creeps along the glass, and is too little to make a drop.
const smallest_drop = cell_of_water / 50

// The gas that diffused out of each cell in the last step, to the left and upward. It's negative
// where gas came in. Only the lens reads it.
pub data Diffusion {
  left: List<Int> = List.filled(grid.cell_count, 0),
  up: List<Int> = List.filled(grid.cell_count, 0),
}

pub fn step(
  edit ledger: Ledger,
  edit spray: Spray,
  edit diffusion: Diffusion,
  survey: Survey,
  currents: Currents,
) {
  for cell in survey.damp { trickle(edit ledger, edit spray, survey, currents, cell) }
  for cell in survey.damp {
    if not grid.is_edge(cell) { carry(edit ledger, survey, currents, cell) }
  }

  for cell in survey.liquid { carry(edit ledger, survey, currents, cell) }
  diffusion.left.fill(0)
  diffusion.up.fill(0)
  for cell in survey.liquid {
    settle(edit ledger, survey, cell)
    (left, up) = (cell - 1, cell - columns)
    if not survey.is_solid(left) { diffusion.left[cell] = ledger.diffuse(cell, left) }
    if not survey.is_solid(up) { diffusion.up[cell] = ledger.diffuse(cell, up) }
  }

  // Water that reaches the table runs off it.
  for cell in (grid.rows - 2) * columns..(grid.rows - 1) * columns { ledger.spill(cell) }
}

// Sends a cell's water out through each face where the current leaves it. In a cell that's partly
// full, the water lies at the bottom, so it covers all of that face but only part of the sides.
fn carry(edit ledger: Ledger, survey: Survey, currents: Currents, cell: Cell) {
  side = survey.fill[cell] * survey.room[cell] * tick
  bottom = max(side, survey.room[cell] * tick)
  top = if survey.is_liquid(cell) { bottom } else { 0.0 }
  send(edit ledger, survey, cell, cell - columns, -currents.down[cell] * top)
  send(edit ledger, survey, cell, cell - 1, -currents.across[cell] * side)
  send(edit ledger, survey, cell, cell + 1, currents.across[cell + 1] * side)
  send(edit ledger, survey, cell, cell + columns, currents.down[cell + columns] * bottom)
}

fn send(edit ledger: Ledger, survey: Survey, from: Cell, to: Cell, cells: F64) {
  if cells > 0.0 and not survey.is_solid(to) { ledger.flow(from, to, units(cells)) }
}

fn units(cells: F64) -> Size {
  (cells * F64(cell_of_water)).to_int_clamped(0, 100 * cell_of_water)
}

// Keeps a surface sharp, by filling the top cell of liquid from the one above it. A film with air
// under it is left alone, or it would stay put however hard that air pushed.
fn settle(edit ledger: Ledger, survey: Survey, cell: Cell) {
  if survey.is_air(cell - columns) and not survey.is_air(cell + columns) {
    ledger.flow(cell - columns, cell, max(units(survey.room[cell]) - ledger.water[cell], 0))
  }
}

// Moves water that's too thin to have currents of its own.
fn trickle(edit ledger: Ledger, edit spray: Spray, survey: Survey, currents: Currents, cell: Cell) {
  if grid.is_edge(cell) { return ledger.spill(cell) }
  below = cell + columns
  velocity = currents.at(grid.center_of(cell))
  is_drop = ledger.water[cell] >= smallest_drop
  match survey.matter[below] {
    :air if is_drop => spray.shed(edit ledger, cell, velocity)
    :air => if velocity.length() == 0.0 { ledger.flow(cell, below, ledger.water[cell]) }
    :liquid => if is_drop and velocity.y < -splash_speed { spray.shed(edit ledger, cell, velocity) }
    :solid => for side in [cell - 1, cell + 1] {
      if survey.is_air(side) {
        ledger.flow(cell, side, units((survey.fill[cell] - survey.fill[side]) / 3.0))
      }
    }
  }
}

// Moves aside any water or gas that a new wall has been drawn over.
// What its vessel has no space left for is lost.
pub fn make_way(edit ledger: Ledger, glass: Glass, before: Chambers) {
  for cell in 0..grid.cell_count {
    if not glass.is_solid(cell) or ledger.water[cell] + ledger.trapped[cell] == 0 { continue }
    if paths.nearest(before, cell, other => not glass.is_solid(other)) is some(opening) {
      ledger.waft(cell, opening, ledger.trapped[cell])
    }

    while ledger.water[cell] > 0 {
      opening = paths.nearest(
        before,
        cell,
        other => not glass.is_solid(other) and ledger.slack(other) > 0,
      ) else break
      ledger.flow(cell, opening, ledger.water[cell])
    }

    ledger.spill(cell)
    ledger.vent(cell)
  }
}

// Fills a vessel at once, up to the level of a point inside it.
pub fn fill_up_to(edit ledger: Ledger, glass: Glass, level: Point) {
  var waiting: List<Cell> = [grid.cell_at(level)]
  while waiting.pop() is some(cell) {
    is_open = not grid.is_edge(cell) and not glass.is_solid(cell)
    if is_open and ledger.water[cell] == 0 and grid.center_of(cell).y >= level.y {
      ledger.pour(cell, cell_of_water)
      waiting.extend(grid.neighbors(cell))
    }
  }
}
