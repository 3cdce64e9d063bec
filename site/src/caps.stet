// Caps. The glass treats one as a wall while it's on, and this module fits them and lets them leak.
import ./chambers { Chambers }
import ./glass { Glass, Stroke, tight }
import ./grid { Cell, Point, columns }
import ./laws
import ./ledger { Ledger }
import ./regions { Regions }

const widest_cap = 34

// The cap that would close the opening at a point or just below it, if there's a wall on each side.
pub fn fit(glass: Glass, at: Point) -> Stroke? {
  for drop in 0..5 {
    cell = grid.cell_at(at + grid.point(0.0, F64(drop)))
    if glass.is_solid(cell) { return none }
    left = wall_from(glass, cell, -1) else continue
    right = wall_from(glass, cell, 1) else continue
    if right - left <= widest_cap {
      return Stroke { from: grid.center_of(left), to: grid.center_of(right) }
    }
  }

  none
}

fn wall_from(glass: Glass, start: Cell, direction: Int) -> Cell? {
  var cell = start
  while not grid.is_edge(cell) {
    if glass.is_solid(cell) { return cell }
    cell += direction
  }

  none
}

fn cells_of(cap: Stroke) -> List<Cell> {
  var cells = List<Cell>()
  for cell in grid.cell_at(cap.from) + 1..grid.cell_at(cap.to) { cells.push(cell) }
  cells
}

// The cells just above and below one of a cap's.
pub fn sides_of(cell: Cell) -> [Cell; 2] { [cell - columns, cell + columns] }

// The open cells just below a cap, or just above it if only that side is closed, as it is in a
// bottle that's upside down.
pub fn cells_inside(glass: Glass, chambers: Chambers, cap: Stroke) -> List<Cell> {
  (over, under) = (openings(glass, cap, -columns), openings(glass, cap, columns))
  if is_closed(over, chambers) and not is_closed(under, chambers) { over } else { under }
}

fn openings(glass: Glass, cap: Stroke, step: Int) -> List<Cell> {
  cells_of(cap).map(cell => Cell(cell + step)).filter(cell => not glass.is_solid(cell))
}

fn is_closed(cells: [Cell], chambers: Chambers) -> Bool {
  cells.any(cell => chambers.around(cell) is not none)
}

// The cells where the caps leak when they're loose.
pub fn seams(glass: Glass) -> List<Cell> {
  glass.caps.flat_map(cells_of).filter(cell => is_seam(glass, cell))
}

fn is_seam(glass: Glass, cell: Cell) -> Bool {
  not glass.is_glass(cell) and sides_of(cell).all(side => not glass.is_solid(side))
}

// Whether the caps are loose, and two cells have just one between them, which isn't glass.
pub spec fn may_leak(glass: Glass, a: Int, b: Int) -> Bool {
  between = (a + b) / 2
  0 < glass.tightness < tight
    and (a - b).abs() == 2 * columns
    and 0 <= between < grid.cell_count
    and not glass.is_glass(between)
}

// A loose cap lets through some of whatever is on the side that presses harder.
pub fn leak(edit ledger: Ledger, edit regions: Regions, glass: Glass) {
  claim if glass.tightness == 0 or glass.tightness == tight { identical(ledger, old ledger) }

  if not glass.are_caps_on() or glass.tightness == tight { return }
  for seam in seams(glass) {
    [over, under] = sides_of(seam)
    seep(edit ledger, edit regions, under, over, tight - glass.tightness)
    seep(edit ledger, edit regions, over, under, tight - glass.tightness)
  }
}

// The leak goes by the square of the slack, so that the first part of a turn gives only a hiss.
fn seep(edit ledger: Ledger, edit regions: Regions, from: Cell, to: Cell, slack: Int) {
  push = max(ledger.pressure[from] - ledger.pressure[to], 0)
  millionths_of_a_cell = push * slack * slack / 40
  gas = millionths_of_a_cell * laws.cell_of_gas / 1_000_000

  // Plain air makes up the rest, where there isn't that much of the drink's own gas.
  regions.waft_plain_air(from, to, max(gas - ledger.trapped[from], 0))
  ledger.waft(from, to, gas)
  ledger.flow(from, to, millionths_of_a_cell * laws.cell_of_water / 1_000_000)
}
