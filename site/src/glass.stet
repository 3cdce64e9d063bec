// The glass that the viewer has drawn, and the table that it stands on.
import ./grid { Cell, Point, cell_count, point }
import ./holes
import ./joins

// Half the thickness of a wall. At this size, no two cells on opposite sides of a wall touch, even
// at a corner.
pub const wall_radius = 0.75

// Distances to the glass are only kept up to this far.
const reach = 4.0

// A line is kept in pieces no longer than this, so that a small hole can be rubbed out of it.
const longest_stroke = 1.5

pub data Stroke { from: Point, to: Point }

pub fn Stroke.middle(self) -> Point { @from.mix(@to, 0.5) }

pub fn Stroke.nearest_to(self, at: Point) -> Point {
  span = @to - @from
  @from + span * ((at - @from).dot(span) / max(span.length_squared(), 1e-9)).clamp(0.0, 1.0)
}

pub fn Stroke.distance_to(self, at: Point) -> F64 { (@nearest_to(at) - at).length() }

// How far the caps are screwed on. At 0 they're off.
pub const tight = 100
pub type Tightness = Int where 0 <= it <= tight

// `clearances` has the distance from each cell's center to the nearest surface, which is negative
// inside a wall. `bare_clearances` is the same with the caps off. `fillings` are the strokes that
// were where the holes are. `revision` changes whenever the walls do.
pub type Glass {
  pub readonly strokes: List<Stroke> = [],
  pub readonly caps: List<Stroke> = [],
  pub readonly tightness: Tightness = 0,
  clearances: List<F64>,
  bare_clearances: List<F64>,
  fillings: List<Stroke> = [],
  pub readonly revision: Int = 0,
} where clearances.size == cell_count and bare_clearances.size == cell_count

pub fn Glass.new() -> Glass {
  Glass { clearances: clearances_of_table(), bare_clearances: clearances_of_table() }
}

fn clearances_of_table() -> List<F64> {
  List.filled_by(cell_count, cell => min(grid.table_top - grid.center_of(cell).y, reach))
}

pub fn Glass.is_solid(self, cell: Cell) -> Bool { @clearances[cell] < 0.0 }

// Whether a cell would be solid even with the caps off.
pub fn Glass.is_glass(self, cell: Cell) -> Bool { @bare_clearances[cell] < 0.0 }

pub fn Glass.clearance_at(self, at: Point) -> F64 { grid.sample(@clearances, at.x, at.y) }

// The direction that leads away from the nearest surface.
pub fn Glass.normal_at(self, at: Point) -> Point {
  (across, down) = (point(0.3, 0.0), point(0.0, 0.3))
  point(
    @clearance_at(at + across) - @clearance_at(at - across),
    @clearance_at(at + down) - @clearance_at(at - down),
  ).normalize_or_zero()
}

// The open cell nearest to a point, for whatever a new wall has been drawn over.
fn Glass.opening_near(self, at: Point) -> Cell {
  for radius in [3.0, 12.0, 200.0] {
    openings = grid.cells_near(at, radius).filter(cell => not @is_solid(cell))
    if openings.min_by(cell => (grid.center_of(cell) - at).length()) is some(cell) { return cell }
  }

  // The viewer has filled the world with glass, but its top edge is always open.
  grid.cell_at(point(at.x, 0.0))
}

// The point itself, unless it's in a wall.
pub fn Glass.clear_of_walls(self, at: Point) -> Point {
  if @is_solid(grid.cell_at(at)) { grid.center_of(@opening_near(at)) } else { at }
}

// Draws a straight wall, leaving out any part that's beyond the table's ends or the grid's top.
pub fn Glass.draw(edit self, from: Point, to: Point) {
  pieces = ((to - from).length() / longest_stroke).ceil().to_int_clamped(1, 1000)
  for piece in 0..pieces {
    stroke = Stroke {
      from: on_table(from.mix(to, F64(piece) / F64(pieces))),
      to: on_table(from.mix(to, F64(piece + 1) / F64(pieces))),
    }

    if is_in_bounds(stroke.from) and is_in_bounds(stroke.to) { @add_stroke(stroke) }
  }

  @revision += 1
}

fn Glass.add_stroke(edit self, stroke: Stroke) {
  @strokes.push(stroke)
  stamp(edit @clearances, stroke)
  stamp(edit @bare_clearances, stroke)
  @stop_chinks(
    @strokes.filter(
      other => (other.middle() - stroke.middle()).length() <= joins.touch + longest_stroke
    )
  )
}

// A chink counts as only just inside the glass.
fn Glass.stop_chinks(edit self, take strokes: List<Stroke>) {
  for cell in joins.chinks(strokes, cell => 0.0 <= @bare_clearances[cell] < joins.widest_chink) {
    @bare_clearances[cell] = -1e-9
    @clearances[cell] = min(@clearances[cell], @bare_clearances[cell])
  }
}

fn on_table(at: Point) -> Point { point(at.x, min(at.y, grid.table_top - wall_radius)) }

fn is_in_bounds(at: Point) -> Bool { 2.5 <= at.x <= F64(grid.columns) - 2.5 and at.y >= 2.5 }

fn stamp(edit clearances: [F64], stroke: Stroke) {
  for cell in grid.cells_near(stroke.middle(), reach + (stroke.to - stroke.from).length()) {
    clearances[cell] = min(clearances[cell], stroke.distance_to(grid.center_of(cell)) - wall_radius)
  }
}

pub fn Glass.erase(edit self, at: Point, radius: F64) {
  rubbed_out = @strokes.filter(stroke => stroke.distance_to(at) <= radius)
  if rubbed_out.is_empty() { return }
  @strokes.retain(stroke => stroke.distance_to(at) > radius)
  @measure_clearances()
  @fillings.extend(rubbed_out)
  @fillings = holes.fillings(self, @fillings)
}

// The glass as it would be with no holes in its walls.
pub fn Glass.mended(self) -> Glass {
  var whole = copy self
  for stroke in replace(edit whole.fillings, []) { whole.add_stroke(stroke) }
  whole
}

// It takes the place of any cap that it would lie against, since neither could let gas past the
// other.
pub fn Glass.add_cap(edit self, cap: Stroke) {
  @caps.retain(other => not are_stacked(cap, other))
  @caps.push(cap)
  @tightness = tight
  @measure_clearances()
}

// A cap runs along the middle of a row, from left to right.
fn are_stacked(a: Stroke, b: Stroke) -> Bool {
  (a.from.y - b.from.y).abs() <= 1.0 and a.from.x < b.to.x and b.from.x < a.to.x
}

pub fn Glass.remove_cap(edit self, cap: Stroke) {
  @caps.retain(other => other != cap)
  @measure_clearances()
}

pub fn Glass.are_caps_on(self) -> Bool { @tightness > 0 }

pub fn Glass.tighten(edit self, tightness: Tightness) {
  were_on = @are_caps_on()
  @tightness = tightness
  if @are_caps_on() != were_on { @measure_clearances() }
}

// A cap that's fitted just where it was changes only their order.
pub fn Glass.has_shape_of(self, other: Glass) -> Bool {
  @strokes == other.strokes
    and @caps.size == other.caps.size
    and @caps.all(cap => other.caps.has(cap))
}

// Whether it has the very same walls, holes and caps.
pub spec fn Glass.is_made_like(self, other: Glass) -> Bool {
  identical((@strokes, @fillings, @caps), (other.strokes, other.fillings, other.caps))
}

// Takes back its old walls, holes and caps, but the caps stay turned as they are now. The revision
// never goes back, or the water and the painter could miss the change.
pub fn Glass.go_back_to(edit self, was: Glass) {
  claim @is_made_like(was) and @tightness == old @tightness
  claim @revision > old @revision or (@revision == old @revision and (old self).has_shape_of(was))

  tightness = @tightness
  self = Glass { ..was, revision: if @has_shape_of(was) { @revision } else { @revision + 1 } }
  @tighten(tightness)
}

fn Glass.measure_clearances(edit self) {
  @bare_clearances = clearances_of_table()
  for stroke in @strokes { stamp(edit @bare_clearances, stroke) }
  @clearances = @bare_clearances
  @stop_chinks(@strokes)
  if @are_caps_on() {
    for cap in @caps { stamp(edit @clearances, cap) }
  }

  @revision += 1
}
