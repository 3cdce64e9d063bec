// Finds each vessel's back, which is the glass behind its drink. A back can be scratched, and lets
// whatever the viewer draws be shaded as if it were round.
import ./glass { Glass }
import ./grid { Cell, cell_count, columns }

// For each cell that has a back, `across` says how far across that it is, from 0 at its left wall
// to 1 at its right.
pub type Backs { pub readonly across: List<F64?> }

pub fn Backs.has(self, cell: Cell) -> Bool { @across[cell] is not none }

// A cell has one if water couldn't run from it down to the table, were it not for any holes.
pub fn Backs.new(glass: Glass) -> Backs {
  whole = glass.mended()
  var across = List<F64?>.filled(cell_count, none)
  for row in reverse 1..grid.rows - 2 {
    for (start, end) in basins_in(whole, across, row) { mark(edit across, whole, start, end) }
  }

  for _ in 0..6 { soften(edit across) }
  carry_into_holes(edit across, glass, whole)
  Backs { across }
}

// The stretches of a row that would hold water. Those with only a wall between them are joined, so
// that a pipe or a bell doesn't divide the vessel that it's in.
fn basins_in(glass: Glass, across: [F64?], row: Size) -> List<(Cell, Cell)> {
  var basins = List<(Cell, Cell)>(), start = row * columns, follows_basin = false
  for end in row * columns..(row + 1) * columns {
    if not glass.is_solid(end) { continue }
    first = replace(edit start, end + 1)
    if first == end { continue }
    holds_water = is_basin(glass, across, first, end)
    if holds_water and follows_basin { basins[basins.size - 1].1 = end }
    if holds_water and not follows_basin { basins.push((first, end)) }
    follows_basin = holds_water
  }

  basins
}

fn is_basin(glass: Glass, across: [F64?], start: Cell, end: Cell) -> Bool {
  not grid.is_edge(start) and every below in start + columns..end + columns {
    glass.is_solid(below) or across[below] is not none
  }
}

fn mark(edit across: [F64?], glass: Glass, start: Cell, end: Cell) {
  (first, last) = (grid.center_of(start), grid.center_of(end - 1))
  (left, right) =
    (first.x - glass.clearance_at(first) - 0.1, last.x + glass.clearance_at(last) + 0.1)
  for cell in start..end {
    if not glass.is_solid(cell) {
      across[cell] = (grid.center_of(cell).x - left) / (right - left)
    }
  }
}

// Evens out the jumps from row to row, as where a vessel divides in two.
fn soften(edit across: [F64?]) {
  for cell in columns..cell_count - columns {
    here = across[cell] else continue
    across[cell] =
      ((across[cell - columns] else here) + here + (across[cell + columns] else here)) / 3.0
  }
}

// The back shows through a hole, up to the open air. Without this, a hole in a bell or a pipe would
// leave a bare strip on the vessel behind it.
fn carry_into_holes(edit across: [F64?], glass: Glass, whole: Glass) {
  for cell in 0..cell_count {
    if glass.is_solid(cell) or not whole.is_solid(cell) { continue }
    around = grid.neighbors(cell).filter(other => not whole.is_solid(other))
    if around.all(other => across[other] is not none) {
      across[cell] = across[around.first() else continue]
    }
  }
}
