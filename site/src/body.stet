// Anything small that moves freely and can't pass through glass: a drop, a bubble or a raisin.
import ./chambers { Chambers }
import ./glass { Glass }
import ./grid { Cell, Point, point, tick }
import ./paths

pub data Body { at: Point, velocity: Point = point(0.0, 0.0) }

pub fn Body.cell(self) -> Cell { grid.cell_at(@at) }

// Whether it's still in the closed vessel that it was in, or still outside them all.
pub spec fn Body.is_on_same_side(self, was: Body, glass: Glass) -> Bool {
  every chambers: Chambers {
    if chambers.fit(glass) and not glass.is_solid(was.cell()) {
      chambers.are_together(was.cell(), @cell())
    }
  }
}

// Gets out from under a new wall, on the side of the old ones that it was on. It returns false if
// there's no space left there.
pub fn Body.make_way(edit self, glass: Glass, before: Chambers) -> Bool {
  if not glass.is_solid(@cell()) { return true }
  opening = paths.nearest(before, @cell(), cell => not glass.is_solid(cell)) else return false
  @at = grid.center_of(opening)
  true
}

// Moves on by one tick, sliding along any wall in the way. If it touched one, this returns the
// direction that leads away from it.
pub fn Body.advance(edit self, glass: Glass, radius: F64) -> Point? {
  claim @is_on_same_side(old self, glass)

  @at = glass.clear_of_walls(@at)

  var touched: Point? = none
  strides = (@velocity.length() * tick * 2.0).to_int_clamped(0, 1000) + 1
  for _ in 0..strides {
    invariant @is_on_same_side(old self, glass)

    is_clear = @stride(glass, @velocity * (tick / F64(strides)))
    overlap = radius - glass.clearance_at(@at)
    if overlap > 0.0 or not is_clear {
      normal = glass.normal_at(@at)
      _ = @stride(glass, normal * overlap.clamp(0.0, 0.5))
      @velocity -= normal * min(@velocity.dot(normal), 0.0)
      touched = normal
    }
  }

  touched
}

// A stride should be shorter than a cell. It takes one axis at a time, so it can't jump a wall, and
// returns false if one was in its way.
pub fn Body.stride(edit self, glass: Glass, by: Point) -> Bool {
  claim @is_on_same_side(old self, glass)

  goal = @at + by
  @step_to(glass, point(goal.x, @at.y))
  @step_to(glass, point(@at.x, goal.y))
  @at == goal
}

// Whether it could go straight to a point that's near, with no wall in the way.
pub fn Body.can_reach(self, glass: Glass, goal: Point) -> Bool {
  claim if result { Body { at: goal }.is_on_same_side(self, glass) }

  strides = ((goal - @at).length() * 2.0).to_int_clamped(0, 1000) + 1
  var probe = Body { at: @at }
  for _ in 0..strides {
    invariant probe.is_on_same_side(self, glass)

    _ = probe.stride(glass, (goal - @at) / F64(strides))
  }

  probe.cell() == grid.cell_at(goal)
}

fn Body.step_to(edit self, glass: Glass, to: Point) {
  cell = grid.cell_at(to)
  if (cell - @cell()).abs() is 0 | 1 | grid.columns and not glass.is_solid(cell) { @at = to }
}

test "nothing gets out of a closed box, however hard it's thrown" (across: i8, down: i8, size: u8) {
  var glass = Glass()
  corners = [point(50.0, 20.3), point(61.0, 30.0), point(50.4, 43.0), point(40.0, 31.0)]
  for k in 0..4 { glass.draw(corners[k], corners[(k + 1) % 4]) }

  var body = Body { at: point(50.0, 30.0) }
  for _ in 0..60 {
    body.velocity = point(F64(across), F64(down)) * 3.0
    _ = body.advance(glass, F64(size) / 100.0)
    expect (body.at - point(50.0, 31.0)).length() < 12.0
  }
}

test "a stride that's too long doesn't jump a wall" {
  var glass = Glass()
  glass.draw(point(50.5, 20.0), point(50.5, 60.0))
  var body = Body { at: point(49.5, 30.5) }
  expect not body.stride(glass, point(2.0, 0.0)) and body.at.x == 49.5
  expect body.stride(glass, point(-0.9, 0.9)) and body.cell() == grid.cell_at(point(48.5, 31.5))
}

test "a body slides down a slope" {
  var glass = Glass()
  glass.draw(point(40.0, 30.0), point(80.0, 50.0))
  var body = Body { at: point(45.0, 20.0) }
  for _ in 0..60 {
    body.velocity.y += grid.gravity * tick
    _ = body.advance(glass, 1.0)
  }

  expect body.at.x > 55.0 and glass.clearance_at(body.at).is_near(1.0, 0.1)
}
