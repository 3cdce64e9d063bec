import ./helpers { capped_jar, full_jar, run }
import ./world { World }

// How many times the first morsel goes from the lower part of the jar to the surface.
fn count_climbs(edit world: World, seconds: Int) -> Int {
  var climbs = 0, is_low = false
  for _ in 0..seconds * 60 {
    world.step()
    y = world.morsels.all[0].body.at.y
    if y > 64.0 { is_low = true }
    if y < 52.0 and replace(edit is_low, false) { climbs += 1 }
  }

  climbs
}

test "a raisin rides up and down, again and again" {
  var world = full_jar()
  world.morsels.add(:raisin, point(70.0, 40.0))
  expect count_climbs(edit world, 30) >= 3
}

test "a raisin stays down once the cap has stilled the water" {
  var world = capped_jar()
  run(edit world, 25)
  world.morsels.add(:raisin, point(70.0, 55.0))
  expect count_climbs(edit world, 15) == 0 and world.morsels.all[0].body.at.y > 66.0
}

test "a mint makes a jar boil over, and melts away" {
  var world = full_jar()
  world.morsels.add(:mint, point(70.0, 40.0))
  run(edit world, 22)
  expect world.ledger.spilled > 0 and world.morsels.all.is_empty()
  expect world.ledger.bubbles.sum() == 0
}

test "the oldest morsels make way for new ones" {
  var world = full_jar()
  for k in 0..30 {
    world.morsels.add(if k < 6 { :mint } else { :raisin }, point(30.0, 40.0))
  }

  world.step()
  expect world.morsels.all.map(morsel => morsel.kind) == List.filled(24, Kind.raisin)
}
