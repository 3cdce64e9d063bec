import random
import ./grid { point }
import ./helpers { all_bubbles, are_same, capped_jar, click, play, still_life, trail_of }
import ./readings { Tally }
import ./scenes { Scene }
import ./spots { Spot }
import ./trails { Trail }

test "a second on the clock is sixty steps, or six, or none, on any screen" {
  (pace, steps) = each((Pace.full, 60), (Pace.slow, 6), (Pace.paused, 0))
  frames = each(30, 60, 144)
  var player = Player(World {})
  for _ in 0..frames { player.play(1.0 / F64(frames), pace) }
  expect player.world.ticks == steps
  player.apply(:step)
  expect player.world.ticks == steps + 1
}

test "the temperature and the tap keep the world's pace" {
  var slow = Player(Scene.cascade.lay()), full = Player(Scene.cascade.lay())
  slow.set_conditions(0, 0)
  full.set_conditions(0, 0)
  play(edit slow, 10, :slow)
  play(edit full, 1)
  expect slow.world.ledger.celsius == 8 and slow.world.ledger.poured > 0
  expect are_same(slow.world, full.world)
}

test "Pour and Stir act only as time passes" {
  var player = Player(Scene.still_life.lay())
  play(edit player, 1)
  before = copy player.world
  player.apply(:press(each(Tool.pour, Tool.stir), point(36.0, 40.0)))
  player.apply(:move(point(40.0, 45.0)))
  play(edit player, 5, :paused)
  expect are_same(player.world, before) and Tally.of(player.world.ledger).charge == 5156

  var untouched = copy before
  untouched.step()
  player.apply(:step)
  expect not are_same(player.world, untouched)
}

test "while it's paused the tools work, and the water and gas wait for the next step" {
  var player = Player(Scene.still_life.lay())
  play(edit player, 1)
  before = copy player.world
  click(edit player, :scratch, 66.0, 55.0)
  click(edit player, :draw, 100.5, 60.5)
  click(edit player, :mint, 38.0, 50.0)
  play(edit player, 5, :paused)
  (scratch, wall) = (before.scratches.all.size, grid.cell_at(point(100.5, 60.5)))
  expect player.world.ledger == before.ledger and player.world.morsels.all.size == 4
  expect player.world.glass.is_solid(wall)
    and player.world.scratches.all[scratch].pit.bubble is none

  player.apply(:step)
  expect player.world.ledger.water[wall] == 0
    and player.world.scratches.all[scratch].pit.radius() > 0.0
}

test "a cap is off at once while it's paused or slow, and glides off at full speed" {
  var player = Player(Scene.siphon.lay())
  play(edit player, 1)
  expect player.cap_lift < 0.001
  pace = Pace.all[each(0..3)]
  click(edit player, :cap, 52.0, 26.5)
  player.play(tick, pace)
  expect player.cap_lift.is_near(if pace == :full { 0.25 } else { 1.0 }, 0.001)
  for _ in 0..12 { player.play(tick, pace) }
  expect player.cap_lift > 0.97
}

test "a cap that's popped can be put back before the next step" {
  var player = Player(Scene.siphon.lay())
  play(edit player, 1)
  click(edit player, :cap, 52.0, 26.5)
  click(edit player, :erase, 52.0, 26.5)
  expect player.world.glass.caps.size == 1 and not player.world.glass.are_caps_on()
  click(edit player, :cap, 66.0, 24.0)
  expect player.world.glass.caps.size == 1 and player.world.glass.are_caps_on()
}

// Goes on by one step. In a pause, a few frames pass before Step is pressed.
fn advance(edit player: Player, pace: Pace) {
  goal = player.world.ticks + 1
  if pace == :paused {
    for _ in 0..3 { player.play(tick, pace) }
    player.apply(:step)
  }

  while player.world.ticks < goal { player.play(tick, pace) }
}

test "600 steps with a mint end the same in Slow and by Step, with two bubbles followed" {
  set_time_limit(4m)
  var plain = still_life(2), watched = still_life(0), followed = Set<Int>()
  click(edit plain, :mint, 69.0, 50.0)
  play(edit plain, 8)

  for step in 0..600 {
    if step == 120 { click(edit watched, :mint, 69.0, 50.0) }
    if step is 60 | 400 {
      click(
        edit watched,
        :lens,
        if step == 60 { 77.0 } else { 43.0 },
        if step == 60 { 72.0 } else { 58.0 },
      )
      watched.apply(:follow)
    } else if 300 <= step < 400 {
      click(edit watched, :lens, F64(step - 280), 60.0)
    }

    advance(edit watched, Pace.all[step / 50 % 3])
    if watched.lens?.trail is some(trail) { followed.add(trail.serial) }
  }

  expect followed.size == 2 and plain.world.ticks == 600 and are_same(plain.world, watched.world)
}

// The trail should be of the very bubble that was taken up, which keeps its id while it lasts.
fn expect_true(was: Trail, now: Trail, before: World, world: World) {
  first = all_bubbles(before).first_where(bubble => bubble.serial == was.serial) else panic("lost")
  expect now.gas[..was.gas.size] == was.gas and now.gas.size == was.gas.size + 1
  (had, has) = (was.gas[was.gas.size - 1], now.gas[was.gas.size])
  expect had == before.ledger.bubbles[first.id]
  if now.fate is not none { return }

  bubble = all_bubbles(world).first_where(other => other.id == first.id) else panic("lost")
  expect bubble.serial == was.serial and now.at == bubble.body.at
  expect has == world.ledger.bubbles[first.id] and has == had + bubble.gain
}

test "rough play ends the same at any pace with a lens, which stays true to its bubble" {
  set_time_limit(8m)
  var rng = random.new(each(0..12))
  var plain = Player(capped_jar()), watched = Player(capped_jar()), steps_followed = 0
  for _ in 0..60 {
    from = point(70.0, 56.0) + grid.scatter(edit rng, 1.0) * point(12.0, 16.0)
    to = from + grid.scatter(edit rng, 4.0)
    touches: List<Touch> = [:press(Tool.all[rng.below(Tool.all.size - 1)], from), :move(to)]
    (celsius, tightness) = (rng.below(41), [0, 0, 50, 100][rng.below(4)])
    if watched.lens?.is_following() != true or rng.below(8) == 0 {
      click(edit watched, :lens, to.x, to.y)
    }

    watched.apply(:follow)
    plain.set_conditions(celsius, tightness)
    watched.set_conditions(celsius, tightness)
    for touch in touches {
      plain.apply(touch)
      watched.apply(touch)
      _ = Spot.of(watched.world, grid.cell_at(to))
    }

    for _ in 0..rng.below(20) {
      (before, trail) = (copy watched.world, copy watched.lens?.trail)
      advance(edit plain, :full)
      advance(edit watched, Pace.all[rng.below(3)])
      if trail is some(was) and was.fate is none {
        expect_true(was, trail_of(watched), before, watched.world)
        steps_followed += 1
      }
    }

    plain.apply(:lift)
    watched.apply(:lift)
    expect are_same(plain.world, watched.world)
  }

  expect steps_followed > 50
}

// Some presses come down before the last has lifted, and the raisins pass their limit in a pause.
// The figures are only a record, to show up a change that wasn't meant to alter the world.
test "rough play with no Undo ends with the figures that were last recorded" {
  set_time_limit(4m)
  (seed, figures) = each(
    (0, "676 481130.114582 9112831962 895348157"),
    (1, "762 406453.478259 8802417091 1062769016"),
    (2, "682 506720.175201 8904791239 1005538791"),
  )
  var rng = random.new(seed), player = still_life(0)
  for round in 0..80 {
    from = point(70.0, 56.0) + grid.scatter(edit rng, 1.0) * point(44.0, 30.0)
    if round % 20 == 10 {
      for k in 0..15 { click(edit player, :raisin, from.x + F64(k), from.y) }
    }

    player.apply(:press(Tool.all[rng.below(Tool.all.size)], from))
    for _ in 0..rng.below(3) * 4 { player.apply(:step) }
    player.apply(:move(from + grid.scatter(edit rng, 12.0)))
    if rng.below(5) > 0 { player.apply(:lift) }
  }

  world = player.world
  places = world.morsels.all.map(morsel => morsel.body.at)
    + world.scratches.all.map(scratch => scratch.at)
    + all_bubbles(world).map(bubble => bubble.body.at)
  (ledger, sum) = (world.ledger, places.sum(at => at.x + at.y).to_fixed(6))
  expect "{world.glass.strokes.size} {sum} {ledger.dissolved.sum()} {ledger.escaped}" == figures
}
