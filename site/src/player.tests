import ./grid { point }
import ./helpers { are_same, click, play }
import ./readings { Tally }
import ./scenes { Scene }

test "a second on the clock is sixty steps, or six, or none, on any screen" {
  (pace, steps) = each((Pace.full, 60), (Pace.slow, 6), (Pace.paused, 0))
  frames = each(30, 60, 144)
  var player = Player(World {})
  for _ in 0..frames { player.play(1.0 / F64(frames), pace) }
  expect player.world.ticks == steps
  player.apply(:step)
  expect player.world.ticks == steps + 1
}

test "the temperature and the tap keep the world's pace" {
  var slow = Player(Scene.cascade.lay()), full = Player(Scene.cascade.lay())
  slow.set_conditions(0, 0)
  full.set_conditions(0, 0)
  play(edit slow, 10, :slow)
  play(edit full, 1)
  expect slow.world.ledger.celsius == 8 and slow.world.ledger.poured > 0
  expect are_same(slow.world, full.world)
}

test "Pour and Stir act only as time passes" {
  var player = Player(Scene.still_life.lay())
  play(edit player, 1)
  before = copy player.world
  player.apply(:press(each(Tool.pour, Tool.stir), point(36.0, 40.0)))
  player.apply(:move(point(40.0, 45.0)))
  play(edit player, 5, :paused)
  expect are_same(player.world, before) and Tally.of(player.world.ledger).charge == 5156

  var untouched = copy before
  untouched.step()
  player.apply(:step)
  expect not are_same(player.world, untouched)
}

test "while it's paused the tools work, and the water and gas wait for the next step" {
  var player = Player(Scene.still_life.lay())
  play(edit player, 1)
  before = copy player.world
  click(edit player, :scratch, 66.0, 55.0)
  click(edit player, :draw, 100.5, 60.5)
  click(edit player, :mint, 38.0, 50.0)
  play(edit player, 5, :paused)
  (scratch, wall) = (before.scratches.all.size, grid.cell_at(point(100.5, 60.5)))
  expect player.world.ledger == before.ledger and player.world.morsels.all.size == 4
  expect player.world.glass.is_solid(wall)
    and player.world.scratches.all[scratch].pit.bubble is none

  player.apply(:step)
  expect player.world.ledger.water[wall] == 0
    and player.world.scratches.all[scratch].pit.radius() > 0.0
}

test "a cap is off at once while it's paused or slow, and glides off at full speed" {
  var player = Player(Scene.siphon.lay())
  play(edit player, 1)
  expect player.cap_lift < 0.001
  pace = Pace.all[each(0..3)]
  click(edit player, :cap, 52.0, 26.5)
  player.play(tick, pace)
  expect player.cap_lift.is_near(if pace == :full { 0.25 } else { 1.0 }, 0.001)
  for _ in 0..12 { player.play(tick, pace) }
  expect player.cap_lift > 0.97
}

test "a cap that's popped can be put back before the next step" {
  var player = Player(Scene.siphon.lay())
  play(edit player, 1)
  click(edit player, :cap, 52.0, 26.5)
  click(edit player, :erase, 52.0, 26.5)
  expect player.world.glass.caps.size == 1 and not player.world.glass.are_caps_on()
  click(edit player, :cap, 66.0, 24.0)
  expect player.world.glass.caps.size == 1 and player.world.glass.are_caps_on()
}
