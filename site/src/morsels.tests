import ./helpers { capped_jar, full_jar, run }
import ./water
import ./world { World }

// How many times the first morsel goes from the lower part of the jar to the surface.
fn count_climbs(edit world: World, seconds: Int) -> Int {
  var climbs = 0, is_low = false
  for _ in 0..seconds * 60 {
    world.step()
    y = world.morsels.all[0].body.at.y
    if y > 64.0 { is_low = true }
    if y < 52.0 and replace(edit is_low, false) { climbs += 1 }
  }

  climbs
}

test "a raisin rides up and down, again and again" {
  var world = full_jar()
  world.drop_in(:raisin, point(70.0, 40.0))
  expect count_climbs(edit world, 30) >= 3
}

test "a raisin stays down once the cap has stilled the water" {
  var world = capped_jar()
  run(edit world, 25)
  world.drop_in(:raisin, point(70.0, 55.0))
  expect count_climbs(edit world, 15) == 0 and world.morsels.all[0].body.at.y > 66.0
}

test "a mint makes a jar boil over, and melts away" {
  var world = full_jar()
  world.drop_in(:mint, point(70.0, 40.0))
  run(edit world, 22)
  expect world.ledger.spilled > 0 and world.morsels.all.is_empty()
  expect world.ledger.bubbles.sum() == 0
}

test "the oldest morsels make way for new ones" {
  var world = full_jar()
  for k in 0..30 {
    world.drop_in(if k < 6 { :mint } else { :raisin }, point(30.0, 40.0))
  }

  world.step()
  expect world.morsels.all.map(morsel => morsel.kind) == List.filled(24, Kind.raisin)
}

// A smooth jar whose right wall is at x, with a dry slot against the outside of that wall.
fn jar_beside_slot(x: F64, width: F64) -> World {
  var world = World {}
  corners = [point(64.0, 44.0), point(64.0, 70.0), point(x + width, 70.0), point(x + width, 50.0)]
  for k in 1..4 { world.glass.draw(corners[k - 1], corners[k]) }
  world.glass.draw(point(x, 44.0), point(x, 70.0))
  water.fill_up_to(edit world.ledger, world.glass, point(70.0, 50.0))
  world
}

test "a mint that's wedged against the outside of a jar starts no bubbles in it" {
  var world = jar_beside_slot(76.5, 2.0)
  world.drop_in(:mint, point(77.5, 53.0))
  run(edit world, 2)
  expect world.morsels.all[0].body.at.x > 77.0 and world.ledger.bubbles.sum() == 0
}

type Tenths = Int where 0 <= it < 10

test "nothing that's outside a smooth jar ever starts a bubble in it" (
  kind: Kind,
  shift: Tenths,
  slack: Tenths,
  height: Tenths,
) {
  x = 76.0 + F64(shift) / 10.0
  var world = jar_beside_slot(x, 2.0 + F64(slack) / 10.0)
  world.drop_in(kind, point(x + 1.0, 48.0 + F64(height)))
  for _ in 0..60 {
    world.step()

    // If it began in a wall, it may have been put down in the jar.
    if world.morsels.all[0].body.at.x < x { return }
    expect world.ledger.bubbles.sum() == 0
  }
}
