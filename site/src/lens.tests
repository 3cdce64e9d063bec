import ./grid { point }
import ./helpers { click, drag, lens_of, play, scratched_jar, still_life }
import ./player { Player }

test "a click within 2 cells of a scratch centers on the nearest, and any other stays put" {
  var player = still_life(0)
  click(edit player, :lens, 70.0, 84.0)
  expect (lens_of(player).at - point(69.5, 84.8)).length() < 0.06

  click(edit player, :scratch, 74.0, 72.0)
  for (x, center) in [(75.4, 74.0), (75.6, 77.0), (79.0, 77.0), (79.1, 79.1), (71.9, 71.9)] {
    click(edit player, :lens, x, 72.0)
    expect lens_of(player).at == point(center, 72.0)
  }
}

test "a drag can end beside a scratch, but a click that slips still finds it" {
  var player = still_life(0)
  player.apply(:press(:lens, point(76.0, 72.0)))
  player.apply(:move(point(75.5, 72.5)))
  expect lens_of(player).at == point(77.0, 72.0)
  player.apply(:move(point(70.0, 72.0)))
  player.apply(:move(point(75.5, 72.5)))
  expect lens_of(player).at == point(75.5, 72.5)
}

test "it stays while other tools are used, until it's closed, and it doesn't pop a cap" {
  var player = still_life(0, tightness: 100)
  click(edit player, :lens, 69.0, 18.5)
  drag(edit player, :draw, [(20.0, 40.0), (20.0, 50.0)])
  expect lens_of(player).at == point(69.0, 18.5) and player.world.glass.are_caps_on()
  player.apply(:close_lens)
  expect player.lens is none
}

fn rate_of(player: Player) -> F64 { lens_of(player).rate(player.world) else panic("no count") }

test "the bottle's middle scratch lets go about 12 bubbles a second, at any pace" {
  set_time_limit(4m)
  var player = still_life(5)
  click(edit player, :lens, 70.0, 84.0)
  expect lens_of(player).rate(player.world) is none
  play(edit player, 5)
  expect rate_of(player).is_near(12.0, 0.5)

  var freed = Set<Int>()
  for _ in 0..10 * 60 {
    player.play(tick, :slow)
    if lens_of(player).scratch(player.world)?.pit.just_freed is some(serial) { freed.add(serial) }
  }

  expect 11 <= freed.size <= 13 and rate_of(player).is_near(12.0, 0.5)
}

// The jar has just the one scratch, so every bubble that's new to the open water came from it.
test "the count is of the last 5 seconds, or of all the time since the lens came" {
  var player = Player(scratched_jar())
  play(edit player, 1)
  click(edit player, :lens, 70.0, 68.5)
  var seen = Set.of(player.world.bubbles.free.map(bubble => bubble.serial)), news = List<Int>()
  for step in 1..=8 * 60 {
    if step == 200 { player.set_conditions(0, 0) }
    player.apply(:step)
    news.push(player.world.bubbles.free.count(bubble => not seen.has(bubble.serial)))
    for bubble in player.world.bubbles.free { seen.add(bubble.serial) }
    recent = news[max(step - 300, 0)..]
    expect rate_of(player).is_near(F64(recent.sum()) * 60.0 / F64(recent.size), 1e-9)
  }

  expect news.sum() > 20
}

test "a scratch that's erased takes its count with it, and a new one starts afresh" {
  var player = still_life(0)
  click(edit player, :lens, 77.0, 72.0)
  play(edit player, 1)
  expect rate_of(player) > 0.0
  click(edit player, :erase, 77.0, 72.0)
  expect lens_of(player).rate(player.world) is none
  click(edit player, :scratch, 77.0, 72.0)
  player.apply(:step)
  expect rate_of(player) == 0.0
}
