// A cell is solid if a wall covers its center. Where two lines only just touch, their glass is
// pinched so thin that it can miss every center, which would leave a chink that doesn't show.
import ./glass { Stroke, wall_radius }
import ./grid { Cell, Point }

// The glass of two strokes touches if their paths are this near, to within about a pixel.
pub const touch = 2.0 * wall_radius + 0.1

// Paths that are this near leave a gap of under a cell, which shows, but may hold water all the
// same.
pub const near_miss = 2.0 * wall_radius + 1.0

// Any step across a join begins or ends this near to it.
const half_step = 0.5

// No chink's center is farther than this from the glass.
pub const widest_chink = 0.2

// Which of the cells that `may_be` chinks have to be solid, for these strokes to hold together.
pub fn chinks(strokes: [Stroke], may_be: fn(Cell) -> Bool) -> List<Cell> {
  var around = Map<Cell, List<Stroke>>()
  for stroke in strokes {
    reach = touch + half_step + (stroke.to - stroke.from).length() / 2.0
    for cell in grid.cells_near(stroke.middle(), reach) {
      if may_be(cell) { around.get_or_insert(cell, []).push(stroke) }
    }
  }

  around.filter((cell, near) => is_at_join(grid.center_of(cell), near)).keys()
}

// Two strokes that don't cross are nearest at an end of one of them.
fn is_at_join(at: Point, strokes: [Stroke]) -> Bool {
  strokes.flat_map(stroke => [stroke.from, stroke.to]).any(end => {
    strokes.any(other => {
      join = Stroke { from: end, to: other.nearest_to(end) }
      (join.to - join.from).length() <= touch and join.distance_to(at) <= half_step
    })
  })
}
