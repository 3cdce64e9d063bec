// A cell is solid if a wall covers its center, so a part of it may stick out beyond the glass. The
// close-up fills that part in from an open cell, or water would meet a slanted wall in dry steps.
import ./glass { Glass }
import ./grid { Cell, Point, point }

// A quarter of a solid cell, and the open cell that it looks like.
pub data Fringe { middle: Point, like: Cell }

// A quarter of a cell, by its column and row in a grid that's twice as fine.
type Quarter = (Int, Int)

// A quarter is hidden if its middle is this near to the pen's path. That's over half of the way to
// the next quarter, so no two that show can meet across a wall.
const hidden_within = 0.3

// Going sideways first carries a surface level up to the glass.
const steps: List<Quarter> = [(-1, 0), (1, 0), (-1, 0), (1, 0), (0, -1), (0, 1)]

// Each open cell in a circle spreads into the quarters that show, until the glass stops it.
pub fn within(glass: Glass, center: Point, radius: F64) -> List<Fringe> {
  strokes = glass.strokes.filter(stroke => stroke.distance_to(center) <= radius + 1.0)
  var likes = Map<Quarter, Cell>(), showing = List<Quarter>()
  for cell in grid.cells_near(center, radius) {
    for quarter in quarters_of(cell) {
      if not glass.is_solid(cell) {
        likes[quarter] = cell
      } else if strokes.all(stroke => stroke.distance_to(middle_of(quarter)) > hidden_within) {
        showing.push(quarter)
      }
    }
  }

  loop {
    count = likes.size
    for step in steps { spread(edit likes, showing, step) }
    if likes.size == count { break }
  }

  showing.filter_map(quarter => Fringe { middle: middle_of(quarter), like: try likes.get(quarter) })
}

// Each quarter that's still blank takes after the one that's a step away.
fn spread(edit likes: Map<Quarter, Cell>, showing: [Quarter], step: Quarter) {
  blank = showing.filter(quarter => not likes.has(quarter))
  found = blank.filter_map(((x, y)) => ((x, y), Cell(try likes.get((x + step.0, y + step.1)))))
  for (quarter, cell) in found { likes[quarter] = cell }
}

fn quarters_of(cell: Cell) -> [Quarter; 4] {
  (x, y) = (cell % grid.columns * 2, cell / grid.columns * 2)
  [(x, y), (x + 1, y), (x, y + 1), (x + 1, y + 1)]
}

fn middle_of(quarter: Quarter) -> Point { (point(F64(quarter.0), F64(quarter.1)) + 0.5) / 2.0 }
