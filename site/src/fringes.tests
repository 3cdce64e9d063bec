import math

// The cell whose look a point has in the close-up, if any.
fn shown_at(glass: Glass, fringes: [Fringe], at: Point) -> Cell? {
  if not glass.is_solid(grid.cell_at(at)) { return grid.cell_at(at) }
  fringes.first_where(fringe => (fringe.middle - at).max_abs_component() <= 0.25)?.like
}

// The points in a close-up that no glass hides.
fn points_in_view(walls: Glass, center: Point) -> List<Point> {
  List
    .filled_by(80 * 80, k => center + point(F64(k % 80), F64(k / 80)) / 10.0 - 3.97)
    .filter(
      at => (at - center).length() <= 4.0
        and walls.strokes.all(stroke => stroke.distance_to(at) > glass.wall_radius)
    )
}

test "beside a wall at any slant, every point shows a near cell on its own side" (
  turn: u8,
  shift: u8,
) {
  center = point(70.0, 50.0) + point(0.37, 1.0) * (F64(shift) / 256.0)
  angle = F64(turn) / 256.0 * math.pi
  along = point(angle.cos(), angle.sin())
  var walls = Glass()
  walls.draw(center - along * 12.0, center + along * 12.0)
  fringes = within(walls, center, 8.0)
  for at in points_in_view(walls, center) {
    cell = shown_at(walls, fringes, at) else panic("there's a gap at {at.x}, {at.y}")
    like = grid.center_of(cell)
    expect not walls.is_solid(cell) and (like - at).length() < 2.0
    expect ((like - center).cross(along) > 0.0) == ((at - center).cross(along) > 0.0)
  }
}

test "the inside of a funnel is shown right down to its tip" (width: u8, shift: u8) {
  (tip, half) = (point(70.0 + F64(shift) / 256.0, 60.0), 3.0 + F64(width) / 12.0)
  var walls = Glass()
  for side in [-half, half] { walls.draw(tip, tip + point(side, -20.0)) }
  center = tip - point(0.0, 15.0 / half + 2.0)
  fringes = within(walls, center, 8.0)
  for at in points_in_view(walls, center) {
    cell = shown_at(walls, fringes, at) else panic("there's a gap at {at.x}, {at.y}")
    sides =
      [at, grid.center_of(cell)].map(it => (it.x - tip.x).abs() * 20.0 < (tip.y - it.y) * half)
    expect sides[0] == sides[1]
  }
}

test "where a surface meets a slope, it goes on level to the glass" {
  var walls = Glass()
  walls.draw(point(60.0, 55.2), point(80.0, 45.2))
  fringes = within(walls, point(70.0, 50.0), 8.0)

  // The last open cell in this row is at 69.5, and the glass crosses the whole of the next.
  for x in [70.1, 70.6] {
    expect shown_at(walls, fringes, point(x, 49.03)) == grid.cell_at(point(69.5, 49.5))
  }
}
