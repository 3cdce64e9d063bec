fn upright_wall() -> Glass {
  var glass = Glass()
  glass.draw(point(50.0, 20.0), point(50.0, 60.0))
  glass
}

test "a wall is solid where it's drawn, and faces outward" {
  glass = upright_wall()
  expect glass.is_solid(grid.cell_at(point(50.2, 40.0)))
  expect not glass.is_solid(grid.cell_at(point(51.2, 40.0)))
  expect glass.clearance_at(point(52.0, 40.0)).is_near(1.25, 0.01)
  expect glass.normal_at(point(48.0, 40.0)).x < -0.99
}

test "the eraser makes a hole, and leaves the rest" {
  var glass = upright_wall()
  glass.erase(point(50.0, 40.0), 1.5)
  expect not glass.is_solid(grid.cell_at(point(50.2, 40.0)))
  expect glass.is_solid(grid.cell_at(point(50.2, 44.0)))
}

test "the sides and the top stay open, wherever a line goes" (x0: i8, y0: i8, x1: u8, y1: i8) {
  var glass = Glass()
  glass.draw(point(F64(x0), F64(y0)), point(F64(x1), F64(y1)))
  for cell in 0..cell_count {
    if grid.is_edge(cell) { expect glass.is_solid(cell) == grid.is_table(cell) }
  }
}
