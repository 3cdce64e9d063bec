import ./grid { point }
import ./helpers { click, drag, play, pour }
import ./player { Player }
import ./scenes { Scene }

// A cup whose left wall is in two lines. The upper one ends at y = 69.9.
fn cup_with_join(second_start: F64) -> Player {
  var player = Player(Scene.blank.lay())
  drag(edit player, :draw, [(60.0, 50.0), (60.0, 69.9)])
  drag(edit player, :draw, [(60.0, second_start), (60.0, 82.0)])
  drag(edit player, :draw, [(60.0, 82.0), (80.0, 82.0)])
  drag(edit player, :draw, [(80.0, 82.0), (80.0, 50.0)])
  player
}

test "two lines that overlap in the picture hold water and have a back, but a plain gap leaks" {
  set_time_limit(4m)
  (second_start, is_whole) = each((71.1, true), (71.3, true), (73.0, false))
  var player = cup_with_join(second_start)
  pour(edit player, 70.0, 55.0, 4.0)
  play(edit player, 20)
  click(edit player, :scratch, 70.0, 60.0)
  expect (player.world.ledger.spilled == 0) == is_whole
  expect (player.world.scratches.all.size == 1) == is_whole
}
