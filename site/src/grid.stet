// The world is a grid of cells, numbered in rows from the top left. Lengths are measured in cells,
// and y runs down. The last row is the table, and the other three edges are always open air.
import random { Rng }
import vectors

pub const columns = 144
pub const rows = 88
pub const cell_count = columns * rows
pub const table_top = 87.0

// The world moves in steps of this many seconds.
pub const tick = 1.0 / 60.0

// In cells a second squared. It's weaker than the real thing, so that a splash can be watched.
pub const gravity = 90.0

pub type Cell = Int where 0 <= it < cell_count
pub type Point = vectors.Vec2<F64>

pub fn point(x: F64, y: F64) -> Point { vectors.vec2(x, y) }

// A random offset of up to `reach` along each axis.
pub fn scatter(edit rng: Rng, reach: F64) -> Point {
  (point(rng.float(), rng.float()) - 0.5) * (2.0 * reach)
}

// The cell that a point is in, or the nearest one if the point is off the grid.
pub fn cell_at(at: Point) -> Cell {
  at.y.to_int_clamped(0, rows - 1) * columns + at.x.to_int_clamped(0, columns - 1)
}

pub fn center_of(cell: Cell) -> Point {
  point(F64(cell % columns) + 0.5, F64(cell / columns) + 0.5)
}

pub fn is_table(cell: Cell) -> Bool { cell >= cell_count - columns }

pub fn is_edge(cell: Cell) -> Bool {
  cell < columns or is_table(cell) or cell % columns == 0 or cell % columns == columns - 1
}

// The cells above, to the left, to the right and below one that isn't on an edge.
pub fn neighbors(cell: Cell) -> [Cell; 4] { [cell - columns, cell - 1, cell + 1, cell + columns] }

// Whether two cells share a side. A step off one side of the grid comes back on the other.
pub spec fn are_adjacent(a: Int, b: Int) -> Bool {
  b == a - columns or b == a - 1 or b == a + 1 or b == a + columns
}

// The cells whose centers are within a circle, apart from those on an edge.
pub fn cells_near(at: Point, radius: F64) -> List<Cell> {
  (first, last) = (cell_at(at - radius), cell_at(at + radius))
  var cells = List<Cell>()
  for row in first / columns..=last / columns {
    for column in first % columns..=last % columns {
      cell = row * columns + column
      if not is_edge(cell) and (center_of(cell) - at).length() <= radius { cells.push(cell) }
    }
  }

  cells
}

// A field has a number for each cell.
pub fn zeros() -> List<F64> { List.filled(cell_count, 0.0) }

pub fn sum_around(field: [F64], cell: Cell) -> F64 {
  field[cell - columns] + field[cell - 1] + field[cell + 1] + field[cell + columns]
}

// Blends the four values nearest to (x, y), from a field that has one at each cell's center.
pub fn sample(field: [F64], x: F64, y: F64) -> F64 {
  column = (x - 0.5).to_int_clamped(0, columns - 2)
  row = (y - 0.5).to_int_clamped(0, rows - 2)
  across = (x - 0.5 - F64(column)).clamp(0.0, 1.0)
  down = (y - 0.5 - F64(row)).clamp(0.0, 1.0)
  cell = row * columns + column
  upper = mix(field[cell], field[cell + 1], across)
  lower = mix(field[cell + columns], field[cell + columns + 1], across)
  mix(upper, lower, down)
}

pub fn mix(from: F64, to: F64, part: F64) -> F64 { from + (to - from) * part }

expect cell_at(point(2.9, 1.1)) == columns + 2
expect cell_at(point(-5.0, 999.0)) == cell_count - columns
expect cells_near(point(10.5, 10.5), 1.0).size == 5
