import ./helpers { capped_jar, pressure_in_jar, run, scratched_jar }

test "a warm drink goes flat sooner than a cold one" {
  lost = [2, 20, 38].map(celsius => {
    var world = scratched_jar()
    world.thermostat = celsius
    run(edit world, 8)
    world.ledger.charge() - world.ledger.dissolved.sum()
  })

  expect lost[0] < lost[1] < lost[2]
}

test "chilling a sealed jar draws its gas back into the water" {
  var world = capped_jar()
  run(edit world, 20)
  (pressure, dissolved) = (pressure_in_jar(world), world.ledger.dissolved.sum())
  world.thermostat = 0
  run(edit world, 20)
  expect pressure_in_jar(world) < pressure - 400 and world.ledger.dissolved.sum() > dissolved
  expect world.ledger.bubbles.sum() == 0
}
