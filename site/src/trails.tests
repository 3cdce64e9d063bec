import ./grid { point }
import ./helpers { click, drag, lens_of, play, scratched_jar, still_life, trail_of }
import ./pits
import ./player { Player }

// A microliter on the meter.
const microliter = 2000

fn follow_at(edit player: Player, x: F64, y: F64) {
  click(edit player, :lens, x, y)
  player.apply(:follow)
}

test "a bubble breaks free with about 190 µL, only grows, and bursts at the surface" {
  set_time_limit(4m)
  var player = still_life(10)
  follow_at(edit player, 77.0, 72.0)
  play(edit player, 7)
  trail = trail_of(player)
  freed = trail.freed else panic("it should have broken free")
  expect 180 <= trail.gas[freed] / microliter <= 200 and trail.gas == trail.gas.sorted()
  expect trail.fate == :burst and 4 * 60 <= trail.gas.size - freed <= 6 * 60
  expect 600 <= trail.gas[trail.gas.size - 1] / microliter <= 800 and trail.at.y.is_near(28.0, 1.0)

  play(edit player, 10)
  expect trail_of(player) == trail and lens_of(player).at == trail.at
}

test "a bubble that's chilled under a cap dissolves without breaking free, and stays dissolved" {
  set_time_limit(4m)
  var player = still_life(40, tightness: 100)
  follow_at(edit player, 77.0, 72.0)
  player.set_conditions(0, 100)
  play(edit player, 5)
  trail = trail_of(player)
  expect trail.fate == :dissolved and trail.freed is none
  expect trail.gas[0] > 0
    and trail.gas.last() == 0
    and trail.gas[5..].reversed() == trail.gas[5..].sorted()

  // Its pit fills the very same bubble again, but that's a new life.
  player.set_conditions(20, 0)
  play(edit player, 1)
  expect trail_of(player) == trail and lens_of(player).at == point(77.0, 72.0)
}

test "on a scratch that has no bubble it waits for the next, and not for one that's passing" {
  var player = Player(scratched_jar())
  play(edit player, 2)
  click(edit player, :scratch, 70.0, 62.0)
  follow_at(edit player, 70.0, 62.0)
  expect lens_of(player).is_waiting and not lens_of(player).bubbles(player.world).is_empty()
  player.apply(:step)
  expect trail_of(player).serial == player.world.scratches.all[1].pit.bubble?.serial
}

test "it catches a bubble that's born and let go in a single step" {
  var world = helpers.full_jar()
  var pit = pits.Pit { grip: 0.01, pace: 0.4 }
  world.step()
  pit.step(edit world.ledger, edit world.bubbles, point(70.0, 60.0), true)
  trail = Trail.of_freed(world, pit.just_freed else panic("it should have let go"))
  expect pit.bubble is none and trail.freed == 0 and trail.gas[0] > 0
}

test "away from a scratch it takes the nearest bubble in the close-up, if there is one" {
  var player = Player(scratched_jar())
  play(edit player, 3)
  follow_at(edit player, 20.0, 60.0)
  expect not lens_of(player).can_follow(player.world) and not lens_of(player).is_following()

  nearest =
    player.world.bubbles.free.min_by(bubble => (bubble.body.at - point(72.0, 60.0)).length())
  follow_at(edit player, 72.0, 60.0)
  expect trail_of(player).serial == nearest?.serial and lens_of(player).at == nearest?.body.at
  play(edit player, 5)
  expect trail_of(player).fate == :burst and trail_of(player).freed is none
}

test "moving the lens ends the following, and erasing the scratch ends the waiting" {
  var player = Player(scratched_jar())
  follow_at(edit player, 70.0, 68.5)
  play(edit player, 1)
  expect lens_of(player).trail is not none
  click(edit player, :lens, 72.0, 55.0)
  expect lens_of(player).trail is none and not lens_of(player).is_following()

  click(edit player, :scratch, 72.0, 55.0)
  follow_at(edit player, 72.0, 55.0)
  expect lens_of(player).is_waiting
  click(edit player, :erase, 72.0, 55.0)
  expect not lens_of(player).is_following()
}

test "a bubble that's crushed by new glass has burst" {
  var player = Player(helpers.capped_jar())
  play(edit player, 1)
  follow_at(edit player, 70.0, 68.5)
  player.apply(:step)
  gas = trail_of(player).gas.last()
  for x in 65..=75 { drag(edit player, :draw, [(F64(x), 45.0), (F64(x), 70.0)]) }
  player.apply(:step)
  expect trail_of(player).fate == :burst and trail_of(player).gas.last() == gas
}
