// Anything small that moves freely and can't pass through glass: a drop, a bubble or a raisin.
import ./chambers { Chambers }
import ./glass { Glass }
import ./grid { Cell, Point, point, tick }

pub data Body { at: Point, velocity: Point = point(0.0, 0.0) }

pub fn Body.cell(self) -> Cell { grid.cell_at(@at) }

// Gets out from under a new wall, on the side of the old ones that it was on. It returns false if
// there's no space left there.
pub fn Body.make_way(edit self, glass: Glass, before: Chambers) -> Bool {
  if not glass.is_solid(@cell()) { return true }
  opening = before.nearest(@cell(), cell => not glass.is_solid(cell)) else return false
  @at = grid.center_of(opening)
  true
}

// Moves on by one tick, sliding along any wall in the way. If it touched one, this returns the
// direction that leads away from it.
pub fn Body.advance(edit self, glass: Glass, radius: F64) -> Point? {
  @at = glass.clear_of_walls(@at)

  var touched: Point? = none
  strides = (@velocity.length() * tick * 2.0).to_int_clamped(0, 1000) + 1
  for _ in 0..strides {
    is_clear = @stride(glass, @velocity * (tick / F64(strides)))
    overlap = radius - glass.gap_at(@at)
    if overlap > 0.0 or not is_clear {
      normal = glass.normal_at(@at)
      _ = @stride(glass, normal * overlap.clamp(0.0, 0.5))
      @velocity -= normal * min(@velocity.dot(normal), 0.0)
      touched = normal
    }
  }

  touched
}

// A stride is shorter than a cell and takes one axis at a time, so it can't jump a wall. It returns
// false if a wall was in its way.
pub fn Body.stride(edit self, glass: Glass, by: Point) -> Bool {
  goal = @at + by
  if not glass.is_solid(grid.cell_at(point(goal.x, @at.y))) { @at.x = goal.x }
  if not glass.is_solid(grid.cell_at(point(@at.x, goal.y))) { @at.y = goal.y }
  @at == goal
}

test "nothing gets out of a closed box, however hard it's thrown" (across: i8, down: i8, size: u8) {
  var glass = Glass()
  corners = [point(50.0, 20.3), point(61.0, 30.0), point(50.4, 43.0), point(40.0, 31.0)]
  for k in 0..4 { glass.draw(corners[k], corners[(k + 1) % 4]) }

  var body = Body { at: point(50.0, 30.0) }
  for _ in 0..60 {
    body.velocity = point(F64(across), F64(down)) * 3.0
    _ = body.advance(glass, F64(size) / 100.0)
    expect (body.at - point(50.0, 31.0)).length() < 12.0
  }
}

test "a body slides down a slope" {
  var glass = Glass()
  glass.draw(point(40.0, 30.0), point(80.0, 50.0))
  var body = Body { at: point(45.0, 20.0) }
  for _ in 0..60 {
    body.velocity.y += grid.gravity * tick
    _ = body.advance(glass, 1.0)
  }

  expect body.at.x > 55.0 and glass.gap_at(body.at).is_near(1.0, 0.1)
}
