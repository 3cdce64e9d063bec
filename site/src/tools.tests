import ./helpers { depth_at, drag, full_jar, play, pour, run, scratched_jar, still_life }
import ./readings { Tally }

test "a bottle that's drawn, scratched and filled fizzes" {
  var world = World {}
  drag(edit world, :mirror, [(70.0, 80.0), (78.0, 80.0), (78.0, 55.0)], stay: 0.5)
  drag(edit world, :scratch, [(70.0, 78.5)], stay: 0.5)
  drag(edit world, :pour, [(70.0, 65.0), (71.0, 65.0)], stay: 0.5)
  run(edit world, 8)
  expect world.ledger.spilled == 0 and depth_at(world, 66) > 8.0
  expect world.bubbles.free.count(bubble => bubble.body.at.y > 73.0) >= 2
}

test "the eraser polishes a scratch away, and its bubbles stop" {
  var world = full_jar()
  drag(edit world, :scratch, [(70.0, 60.0)], stay: 0.5)
  expect world.ledger.bubbles.sum() > 0
  drag(edit world, :erase, [(70.0, 60.0)], stay: 0.5)
  run(edit world, 5)
  expect world.ledger.bubbles.sum() == 0
}

test "stirring shakes gas out of the water" {
  var stirred = scratched_jar(), left_alone = scratched_jar()
  drag(edit stirred, :stir, List.filled_by(6, k => (68.0, 54.0 + F64(k % 2) * 12.0)), stay: 0.5)
  run(edit left_alone, 3)
  expect stirred.ledger.dissolved.sum() < left_alone.ledger.dissolved.sum() - 5_000_000
}

test "a click fits a cap, and another pops it without scratching the neck" {
  var world = full_jar()
  drag(edit world, :cap, [(70.0, 46.0)], stay: 0.5)
  expect world.glass.caps.size == 1 and world.ledger.trapped.sum() > 0
  drag(edit world, :scratch, [(70.0, 47.5)], stay: 0.5)
  expect not world.glass.are_caps_on() and world.scratches.all.is_empty()
}

test "Pour on the table pours just above it, even into a sealed bottle, until that's full" {
  set_time_limit(4m)
  var player = still_life(2, tightness: 100)
  expect Tally.of(player.world.ledger).charge == 5156
  pour(edit player, 69.0, 90.0, 3.0)
  play(edit player, 1)
  expect Tally.of(player.world.ledger).charge == 5375 and player.world.ledger.spilled == 0

  poured = player.world.ledger.poured
  pour(edit player, 69.0, 90.0, 3.0)
  expect player.world.ledger.poured == poured
}
