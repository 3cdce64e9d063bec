import ./helpers { capped_jar, run }

test "mist rises from a loose cap, and not from a tight one" {
  var world = capped_jar()
  run(edit world, 4)
  expect world.mist.wisps.is_empty()
  world.glass.tighten(50)
  run(edit world, 1)
  expect world.mist.wisps.size > 10 and world.mist.wisps.all(wisp => wisp.body.at.y < 46.0)
}
