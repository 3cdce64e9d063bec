// Decides which of the glass that's been rubbed out has left a hole in a wall. A vessel keeps its
// back behind a hole, but not behind a larger gap or a chipped rim.
import ./glass { Glass, Stroke, wall_radius }
import ./grid { Cell, Point, columns }
import ./joins

// In cells, across or down. A rub of 8 leaves up to this much, since the eraser is wider than its
// path and takes whole strokes.
const longest_hole = 12

// The strokes that would fill the holes, out of those that have been rubbed out of this glass.
pub fn fillings(glass: Glass, rubbed_out: [Stroke]) -> List<Stroke> {
  strokes = broken_off(glass.strokes, rubbed_out)
  holes = cells_in_holes(glass, cells_lost(glass, strokes))
  (in_holes, rest) = split(strokes, stroke => cells_of(stroke).any(cell => holes.has(cell)))
  in_holes + short_breaks(glass.strokes + in_holes, rest)
}

// The strokes that pass a test, and those that don't.
fn split(strokes: [Stroke], passes: fn(Stroke) -> Bool) -> (List<Stroke>, List<Stroke>) {
  var yes = List<Stroke>(), no = List<Stroke>()
  for stroke in strokes {
    if passes(stroke) { yes.push(stroke) } else { no.push(stroke) }
  }

  (yes, no)
}

// ## Gaps in the glass, however its lines meet there

fn cells_of(stroke: Stroke) -> List<Cell> {
  grid.cells_near(stroke.middle(), wall_radius + (stroke.to - stroke.from).length())
    .filter(cell => stroke.distance_to(grid.center_of(cell)) < wall_radius)
}

// The cells that some rubbed strokes made solid, by themselves or where they joined other glass.
fn cells_lost(glass: Glass, rubbed_out: [Stroke]) -> Set<Cell> {
  cells = Set.of(rubbed_out.flat_map(cells_of))
  border = Set.of(
    cells.keys().flat_map(ring_of).filter(cell => not cells.has(cell) and not glass.is_glass(cell))
  )

  // A stroke that touched one of them has its middle within a near miss of it.
  near = glass.strokes.filter(
    stroke => rubbed_out.any(other => other.distance_to(stroke.middle()) <= joins.near_miss)
  )
  Set.of(cells.keys() + joins.chinks(near + rubbed_out, cell => border.has(cell)))
}

// The cells that lie on a short way across a gap, from one of its sides to another. Going cell by
// cell lets a hole outlast a long line that's rubbed out across it.
fn cells_in_holes(glass: Glass, rubbed_out: Set<Cell>) -> Set<Cell> {
  gaps = rubbed_out.filter(cell => not glass.is_glass(cell))
  var nearest = Map<Cell, Int>(), holes = Set<Cell>()
  for side in sides_of(glass, gaps) {
    for cell, steps in steps_from(side, gaps) {
      if nearest.get(cell) is some(other) and steps + other - 1 <= longest_hole { holes.add(cell) }
      nearest[cell] = min(steps, nearest.get(cell) else steps)
    }
  }

  holes.intersection(gaps)
}

// Each separate patch of glass that borders on the gaps.
fn sides_of(glass: Glass, gaps: Set<Cell>) -> List<List<Cell>> {
  border = gaps.keys().flat_map(ring_of).filter(cell => glass.is_glass(cell))
  var unsorted = Set.of(border.filter(cell => not grid.is_table(cell))), sides = List<List<Cell>>()
  while not unsorted.is_empty() {
    side = steps_from([unsorted.key_at(0)], unsorted).keys()
    for cell in side { unsorted.swap_remove(cell) }
    sides.push(side)
  }

  sides
}

// How many steps it takes to reach each cell that can be reached by way of `through`.
fn steps_from(starts: [Cell], through: Set<Cell>) -> Map<Cell, Int> {
  var steps = Map.of(starts, cell => (cell, 0)), next = 0
  while next < steps.size {
    (cell, taken) = (steps.key_at(next), steps.value_at(next))
    next += 1
    for other in ring_of(cell) {
      if through.has(other) and not steps.has(other) { steps[other] = taken + 1 }
    }
  }

  steps
}

// The eight cells around one that isn't on an edge.
fn ring_of(cell: Cell) -> List<Cell> {
  (above, below) = (cell - columns, cell + columns)
  [above - 1, above, above + 1, cell - 1, cell + 1, below - 1, below, below + 1]
}

// ## The lines that the strokes came from

// The rubbed strokes in a short stretch of a line that goes on at both ends. That's a hole even if
// it doesn't leak yet, as when other glass lies against it.
fn short_breaks(left: [Stroke], rubbed_out: [Stroke]) -> List<Stroke> {
  joints = Set.of(ends_of(rubbed_out).map(joint))
  stumps = left.filter(stroke => has_end_in(stroke, joints))
  var breaks = rubbed_out.filter(stroke => {
    stumps.any(stump => stump.distance_to(stroke.middle()) <= F64(longest_hole) / 2.0)
  })

  loop {
    (count, meetings) = (breaks.size, meetings_of(stumps, breaks))
    breaks.retain(stroke => not is_tip(stroke.from, meetings) and not is_tip(stroke.to, meetings))
    if breaks.size == count { return breaks }
  }
}

// The rubbed strokes that carry on from one that's left, along its line or from near that line's
// tip. The rest were whole lines, such as one that was drawn by mistake between two vessels.
fn broken_off(left: [Stroke], rubbed_out: [Stroke]) -> List<Stroke> {
  meetings = meetings_of(left, rubbed_out)

  // The pen begins each line with a dot, which may be left behind inside another wall.
  var ends = ends_of(left.filter(stroke => not (is_dot(stroke) and meetings.has(joint(stroke.to)))))
  var found = List<Stroke>(), rest: List<Stroke> = rubbed_out
  while not ends.is_empty() {
    joints = Set.of(ends.map(joint))
    tips = ends.filter(end => is_tip(end, meetings))
    (next, others) = split(rest, stroke => {
      has_end_in(stroke, joints) or tips.any(tip => stroke.distance_to(tip) <= joins.near_miss)
    })

    (ends, rest) = (ends_of(next), others)
    found.extend(next)
  }

  found
}

fn has_end_in(stroke: Stroke, joints: Set<Joint>) -> Bool {
  joints.has(joint(stroke.from)) or joints.has(joint(stroke.to))
}

fn ends_of(strokes: [Stroke]) -> List<Point> {
  strokes.flat_map(stroke => [stroke.from, stroke.to])
}

// How many strokes end at each joint.
fn meetings_of(left: [Stroke], rubbed_out: [Stroke]) -> Map<Joint, Int> {
  var meetings = Map<Joint, Int>()
  for end in ends_of((left + rubbed_out).filter(stroke => not is_dot(stroke))) {
    meetings.increment(joint(end))
  }

  meetings
}

fn is_tip(end: Point, meetings: Map<Joint, Int>) -> Bool { (meetings.get(joint(end)) else 0) < 2 }

fn is_dot(stroke: Stroke) -> Bool { joint(stroke.from) == joint(stroke.to) }

// Where one stroke of a line ends and the next begins. It's rounded, since the two are worked out
// separately.
type Joint = (Int, Int)

fn joint(at: Point) -> Joint {
  ((at.x * 1024.0).round().to_int_clamped(0), (at.y * 1024.0).round().to_int_clamped(0))
}
