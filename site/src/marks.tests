import ./helpers { click, lens_of, still_life }

// Whether the marks on the sides of the cell that a point is in lead into it.
fn leads_in(world: World, at: Point) -> List<Bool> {
  middle = grid.center_of(grid.cell_at(at))
  between_cells(world, at)
    .filter(mark => (mark.at - middle).length() < 0.6)
    .map(mark => mark.toward.dot(middle - mark.at) > 0.0)
}

fn feeds(bubble: Bubble) -> List<Bool> {
  beside(bubble).map(mark => mark.toward.dot(bubble.body.at - mark.at) > 0.0)
}

test "the marks lead to a scratch, and into its bubbles" {
  set_time_limit(4m)
  var player = still_life(10)
  click(edit player, :lens, 70.0, 84.0)
  (world, open) = (player.world, lens_of(player))

  // The glass is under it.
  expect leads_in(world, open.at) == [true, true, true]
  expect open.bubbles(world).size > 3
  expect open.bubbles(world).all(bubble => feeds(bubble) == [true, true])
}

test "the marks turn outward when a capped bottle is chilled" {
  set_time_limit(4m)
  var player = still_life(40, tightness: 100)
  click(edit player, :lens, 77.0, 72.0)
  open = lens_of(player)
  expect open.bubbles(player.world).map(feeds) == [[true, true]]
  player.set_conditions(0, 100)
  for _ in 0..60 { player.apply(:step) }
  expect open.bubbles(player.world).map(feeds) == [[false, false]]
  expect leads_in(player.world, open.at) == [false, false, false, false]
}

test "no mark leads through glass that's drawn in a pause" {
  var player = still_life(1)
  expect not leads_in(player.world, point(77.0, 72.0)).is_empty()
  click(edit player, :draw, 77.5, 72.5)
  expect leads_in(player.world, point(77.0, 72.0)).is_empty()
}
