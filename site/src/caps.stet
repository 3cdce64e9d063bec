// Caps. The glass treats one as a wall while it's on, and this module fits them and lets them leak.
import ./chambers { Chambers }
import ./glass { Glass, Stroke, tight }
import ./grid { Cell, Point, columns }
import ./laws
import ./ledger { Ledger }
import ./plain_air { PlainAir }

const widest_cap = 34

// The cap that would close the opening at a point or just below it, if there's a wall on each side.
pub fn fit(glass: Glass, at: Point) -> Stroke? {
  for drop in 0..5 {
    cell = grid.cell_at(at + grid.point(0.0, F64(drop)))
    if glass.is_solid(cell) { return none }
    left = wall_from(glass, cell, -1) else continue
    right = wall_from(glass, cell, 1) else continue
    if right - left <= widest_cap {
      return Stroke { from: grid.center_of(left), to: grid.center_of(right) }
    }
  }

  none
}

fn wall_from(glass: Glass, start: Cell, direction: Int) -> Cell? {
  var cell = start
  while not grid.is_edge(cell) {
    if glass.is_solid(cell) { return cell }
    cell += direction
  }

  none
}

// The cells along a cap, with its two ends. Those were in a wall when it was fitted, but are cap
// like the rest once that's erased.
fn cells_of(cap: Stroke) -> List<Cell> {
  first = grid.cell_at(cap.from)
  List.filled_by(grid.cell_at(cap.to) - first + 1, k => Cell(first + k))
}

// The open cells just below a cap, or just above it if only that side is closed, as it is in a
// bottle that's upside down.
pub fn cells_inside(glass: Glass, chambers: Chambers, cap: Stroke) -> List<Cell> {
  (over, under) = (openings(glass, cap, -columns), openings(glass, cap, columns))
  if is_closed(over, chambers) and not is_closed(under, chambers) { over } else { under }
}

// This leaves out the cap's ends, since in a neck that leans, what's over or under them is outside
// it.
fn openings(glass: Glass, cap: Stroke, step: Int) -> List<Cell> {
  cells = cells_of(cap)
  cells[1..cells.size - 1].map(cell => Cell(cell + step)).filter(cell => not glass.is_solid(cell))
}

fn is_closed(cells: [Cell], chambers: Chambers) -> Bool {
  cells.any(cell => chambers.around(cell) is not none)
}

// A seam is the open cells around one stretch of cap, and a loose cap leaks between any two of
// them. In a neck that leans, none of those over the cap need be straight above one under it.
pub fn seams(glass: Glass) -> List<List<Cell>> {
  claim every seam in result { is_seam(glass, seam) }

  var found = List<List<Cell>>(), seen = Set<Cell>()
  for cap in glass.caps {
    for cell in cells_of(cap) {
      if is_cap(glass, cell) and not seen.has(cell) {
        found.push(seam_around(glass, cell, edit seen))
      }
    }
  }

  found
}

// Adds the stretch's own cells to `seen`.
fn seam_around(glass: Glass, first: Cell, edit seen: Set<Cell>) -> List<Cell> {
  proved require is_cap(glass, first)
  claim is_seam(glass, result)

  var seam = List<Cell>(), waiting: List<Cell> = [first]
  while waiting.pop() is some(cell) {
    invariant every next in waiting { is_cap(glass, next) and are_one_stretch(glass, first, next) }
    invariant every open in seam { is_against_stretch(glass, first, open) }

    if seen.has(cell) { continue }
    seen.add(cell)
    for other in grid.neighbors(cell) {
      if is_cap(glass, other) {
        waiting.push(other)
      } else if not glass.is_glass(other) and not seam.has(other) {
        seam.push(other)
      }
    }
  }

  seam
}

fn is_cap(glass: Glass, cell: Cell) -> Bool { glass.is_solid(cell) and not glass.is_glass(cell) }

// A loose cap lets through some of whatever is against it, to the nearest place that presses least.
pub fn leak(edit ledger: Ledger, edit plain_air: PlainAir, glass: Glass) {
  claim if glass.tightness == 0 or glass.tightness == tight { identical(ledger, old ledger) }

  if not glass.are_caps_on() or glass.tightness == tight { return }
  for seam in seams(glass) {
    for from in seam {
      to = seam.min_by(cell => (ledger.pressure[cell], (cell % columns - from % columns).abs()))
        else from
      seep(edit ledger, edit plain_air, from, to, tight - glass.tightness)
    }
  }
}

// The leak goes by the square of the slack, so that the first part of a turn gives only a hiss.
fn seep(edit ledger: Ledger, edit plain_air: PlainAir, from: Cell, to: Cell, slack: Int) {
  push = max(ledger.pressure[from] - ledger.pressure[to], 0)
  millionths_of_a_cell = push * slack * slack / 40
  gas = millionths_of_a_cell * laws.cell_of_gas / 1_000_000
  plain_air.waft_with_gas(edit ledger, from, to, :in_all(gas))
  ledger.flow(from, to, millionths_of_a_cell * laws.cell_of_water / 1_000_000)
}

// ## Where a leak may go

spec fn is_seam(glass: Glass, cells: [Cell]) -> Bool {
  every a in cells {
    every b in cells { are_around_one_stretch(glass, a, b) }
  }
}

spec fn are_around_one_stretch(glass: Glass, a: Cell, b: Cell) -> Bool {
  any cap: Cell {
    is_against_stretch(glass, cap, a) and is_against_stretch(glass, cap, b)
  }
}

// Whether a cell is open, and shares a side with the stretch that a cell of cap is in.
spec fn is_against_stretch(glass: Glass, cap: Cell, cell: Cell) -> Bool {
  not glass.is_glass(cell) and not is_cap(glass, cell) and any other: Cell {
    grid.are_adjacent(other, cell) and is_cap(glass, other) and are_one_stretch(glass, cap, other)
  }
}

// Whether one cell leads to another through nothing but cap. That's so just if no way of marking
// cells can tell the two apart, without telling apart two cells of cap that touch.
spec fn are_one_stretch(glass: Glass, a: Cell, b: Cell) -> Bool {
  every marks: List<Bool> {
    if keeps_caps_whole(glass, marks) { marks[a] == marks[b] }
  }
}

spec fn keeps_caps_whole(glass: Glass, marks: [Bool]) -> Bool {
  marks.size == grid.cell_count and every a: Cell {
    every b: Cell {
      if grid.are_adjacent(a, b) and is_cap(glass, a) and is_cap(glass, b) { marks[a] == marks[b] }
    }
  }
}

// A leak only crosses the stretch of cap where it is, and only while the caps are loose.
pub spec fn may_leak(glass: Glass, a: Cell, b: Cell) -> Bool {
  0 < glass.tightness < tight and are_around_one_stretch(glass, a, b)
}

// So it never passes through glass. Both cells would be in one space if the caps were off.
pub proof fn glass_never_leaks(glass: Glass, uncapped: Chambers, a: Cell, b: Cell) {
  require every cell: Cell { uncapped.is_wall(cell) == glass.is_glass(cell) }
  claim if may_leak(glass, a, b) { uncapped.are_together(a, b) }

  marks = List.filled_by(grid.cell_count, cell => uncapped.are_together(a, cell))
  prove every cap: Cell {
    if is_against_stretch(glass, cap, a) and is_against_stretch(glass, cap, b) {
      marks[a] == marks[b]
    }
  }
}
