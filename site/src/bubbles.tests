import ./helpers { full_jar, run, scratched_jar }

test "still water in smooth glass has no bubbles" {
  var world = full_jar()
  run(edit world, 3)
  expect world.ledger.bubbles.sum() == 0
}

test "a scratch sends up a string of bubbles, which grow and spread out as they climb" {
  var world = scratched_jar()
  run(edit world, 4)
  string = world.bubbles.free.filter(b => b.body.at.y > 52.0).sorted_by(b => -b.body.at.y)
  expect string.size >= 3
  for k in 1..string.size {
    expect string[k].radius > string[k - 1].radius and string[k].body.at.x.is_near(70.0, 1.5)
  }

  expect string[1].body.at.y - string[2].body.at.y > string[0].body.at.y - string[1].body.at.y
}

test "the water is weakest beside a scratch" {
  var world = scratched_jar()
  run(edit world, 2)
  (near, far) = (grid.cell_at(world.scratches.all[0].at), grid.cell_at(point(66.0, 60.0)))
  expect world.ledger.excess(near) < world.ledger.excess(far) - laws.cell_of_gas / 10
}

test "pouring starts bubbles without a scratch" {
  var world = full_jar()
  for _ in 0..60 {
    world.pour(point(70.0, 25.0), 60)
    world.step()
  }

  expect world.bubbles.free.size > 5
}

test "a raisin's bubbles don't swell in a chilled jar, whose water could keep more" {
  var world = helpers.capped_jar()
  world.drop_in(:raisin, point(70.0, 60.0))
  run(edit world, 15)
  world.thermostat = 0
  run(edit world, 1)
  expect world.survey.liquid.all(cell => world.ledger.excess(cell) < 0)

  var before = world.morsels.all[0].pits.map(pit => pit.radius())
  expect before.any(radius => radius > 0.1)
  for _ in 0..60 {
    world.step()
    after = world.morsels.all[0].pits.map(pit => pit.radius())
    for k, radius in after { expect radius <= before[k] }
    before = after
  }
}

test "an id passes from one bubble to another, but a serial is gone for good" {
  var world = scratched_jar(), ended = List<Bubble>()
  for _ in 0..10 * 60 {
    before = helpers.all_bubbles(world).map(bubble => bubble.serial)
    world.step()
    after = Set.of(helpers.all_bubbles(world).map(bubble => bubble.serial))
    ended.extend(world.bubbles.gone)
    expect after.size == helpers.all_bubbles(world).size
    expect before.filter(serial => not after.has(serial)) == world.bubbles.gone.map(b => b.serial)
    expect ended.all(bubble => not after.has(bubble.serial))
  }

  expect Set.of(ended.map(bubble => bubble.id)).size < ended.size
  expect ended.all(bubble => bubble.burst_with is not none)
}

test "each bubble's gain is what the ledger gave it, even as a raisin rolls and loses them" {
  var world = full_jar()
  world.drop_in(:raisin, point(70.0, 56.0))
  var has_rolled = false
  for _ in 0..20 * 60 {
    before = Map.of(helpers.all_bubbles(world), b => (b.serial, world.ledger.bubbles[b.id]))
    world.step()
    for bubble in helpers.all_bubbles(world) {
      expect world.ledger.bubbles[bubble.id] == (before.get(bubble.serial) else 0) + bubble.gain
    }

    has_rolled = has_rolled or world.morsels.all[0].rolling > 0.0
  }

  expect has_rolled
}
