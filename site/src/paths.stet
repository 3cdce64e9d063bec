// Searches the grid for a place to put something, without taking it through a wall.
import ./chambers { Chambers }
import ./grid { Cell }

// The nearest cell that will do, of those that can be reached from the start.
pub fn nearest(walls: Chambers, start: Cell, will_do: fn(Cell) -> Bool) -> Cell? {
  claim if result is some(cell) and not walls.is_wall(start) { walls.are_together(start, cell) }

  if will_do(start) { return start }
  var cells: List<Cell> = [start], seen = Set.of([start]), next = 0
  while next < cells.size {
    invariant walls.is_wall(start) or every cell in cells { walls.are_together(start, cell) }

    cell = cells[next]
    next += 1
    if will_do(cell) { return cell }
    if grid.is_edge(cell) { continue }
    for other in grid.neighbors(cell) {
      if not walls.is_wall(other) and not seen.has(other) {
        seen.add(other)
        cells.push(other)
      }
    }
  }

  none
}
