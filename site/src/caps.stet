// Caps. The glass treats one as a wall while it's on, and this module fits them and lets them leak.
import ./chambers { Chambers }
import ./glass { Glass, Stroke, tight }
import ./grid { Cell, Point, columns }
import ./laws
import ./ledger { Ledger }
import ./plain_air { PlainAir }

const widest_cap = 34

// The cap that would close the opening at a point or just below it, if there's a wall on each side.
pub fn fit(glass: Glass, at: Point) -> Stroke? {
  for drop in 0..5 {
    cell = grid.cell_at(at + grid.point(0.0, F64(drop)))
    if glass.is_solid(cell) { return none }
    left = wall_from(glass, cell, -1) else continue
    right = wall_from(glass, cell, 1) else continue
    if right - left <= widest_cap {
      return Stroke { from: grid.center_of(left), to: grid.center_of(right) }
    }
  }

  none
}

fn wall_from(glass: Glass, start: Cell, direction: Int) -> Cell? {
  var cell = start
  while not grid.is_edge(cell) {
    if glass.is_solid(cell) { return cell }
    cell += direction
  }

  none
}

fn cells_of(cap: Stroke) -> List<Cell> {
  var cells = List<Cell>()
  for cell in grid.cell_at(cap.from) + 1..grid.cell_at(cap.to) { cells.push(cell) }
  cells
}

// The open cells just below a cap, or just above it if only that side is closed, as it is in a
// bottle that's upside down.
pub fn cells_inside(glass: Glass, chambers: Chambers, cap: Stroke) -> List<Cell> {
  (over, under) = (openings(glass, cap, -columns), openings(glass, cap, columns))
  if is_closed(over, chambers) and not is_closed(under, chambers) { over } else { under }
}

fn openings(glass: Glass, cap: Stroke, step: Int) -> List<Cell> {
  cells_of(cap).map(cell => Cell(cell + step)).filter(cell => not glass.is_solid(cell))
}

fn is_closed(cells: [Cell], chambers: Chambers) -> Bool {
  cells.any(cell => chambers.around(cell) is not none)
}

// A seam is the open cells around one stretch of cap, and a loose cap leaks between any two of
// them. In a neck that leans, none of those over the cap need be straight above one under it.
pub fn seams(glass: Glass) -> List<List<Cell>> {
  claim every seam in result { is_seam(glass, seam) }

  var found = List<List<Cell>>(), seen = Set<Cell>()
  for cap in glass.caps {
    for cell in grid.cell_at(cap.from)..=grid.cell_at(cap.to) {
      if is_cap(glass, cell) and not seen.has(cell) {
        found.push(seam_around(glass, cell, edit seen))
      }
    }
  }

  found
}

// Adds the stretch's own cells to `seen`.
fn seam_around(glass: Glass, first: Cell, edit seen: Set<Cell>) -> List<Cell> {
  proved require is_cap(glass, first)
  claim is_seam(glass, result)

  var seam = List<Cell>(), waiting: List<Cell> = [first]
  while waiting.pop() is some(cell) {
    invariant every next in waiting { is_cap(glass, next) and are_joined(glass, first, next) }
    invariant every open in seam {
      is_against_cap(glass, open) and are_joined(glass, first, open)
    }

    if seen.has(cell) { continue }
    seen.add(cell)
    for other in grid.neighbors(cell) {
      if is_cap(glass, other) {
        waiting.push(other)
      } else if not glass.is_glass(other) and not seam.has(other) {
        seam.push(other)
      }
    }
  }

  seam
}

fn is_cap(glass: Glass, cell: Cell) -> Bool { glass.is_solid(cell) and not glass.is_glass(cell) }

spec fn is_seam(glass: Glass, cells: [Cell]) -> Bool {
  every a in cells {
    every b in cells { has_only_cap_between(glass, a, b) }
  }
}

// Whether two cells are both against a cap, and would be in one space if the caps were off.
spec fn has_only_cap_between(glass: Glass, a: Cell, b: Cell) -> Bool {
  is_against_cap(glass, a) and is_against_cap(glass, b) and are_joined(glass, a, b)
}

spec fn is_against_cap(glass: Glass, cell: Cell) -> Bool {
  any other: Cell { grid.are_adjacent(other, cell) and is_cap(glass, other) }
}

spec fn are_joined(glass: Glass, a: Cell, b: Cell) -> Bool {
  every uncapped: Chambers {
    if every cell: Cell { uncapped.is_wall(cell) == glass.is_glass(cell) } {
      uncapped.are_together(a, b)
    }
  }
}

pub spec fn may_leak(glass: Glass, a: Cell, b: Cell) -> Bool {
  0 < glass.tightness < tight and has_only_cap_between(glass, a, b)
}

// A loose cap lets through some of whatever is against it, to the nearest place that presses least.
pub fn leak(edit ledger: Ledger, edit plain_air: PlainAir, glass: Glass) {
  claim if glass.tightness == 0 or glass.tightness == tight { identical(ledger, old ledger) }

  if not glass.are_caps_on() or glass.tightness == tight { return }
  for seam in seams(glass) {
    for from in seam {
      to = seam.min_by(cell => (ledger.pressure[cell], (cell % columns - from % columns).abs()))
        else from
      seep(edit ledger, edit plain_air, from, to, tight - glass.tightness)
    }
  }
}

// The leak goes by the square of the slack, so that the first part of a turn gives only a hiss.
fn seep(edit ledger: Ledger, edit plain_air: PlainAir, from: Cell, to: Cell, slack: Int) {
  push = max(ledger.pressure[from] - ledger.pressure[to], 0)
  millionths_of_a_cell = push * slack * slack / 40
  gas = millionths_of_a_cell * laws.cell_of_gas / 1_000_000
  plain_air.waft_with_gas(edit ledger, from, to, :in_all(gas))
  ledger.flow(from, to, millionths_of_a_cell * laws.cell_of_water / 1_000_000)
}
