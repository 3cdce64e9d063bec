// What a viewer sees who fills smooth, open glass and leaves it alone.
import random { Rng }
import ./grid { point }
import ./helpers { click, drag, play, pour }
import ./player { Player }
import ./scenes { Scene }
import ./world { World }

// In cells a second. Water that's slower than this doesn't move a fiftieth of a cell in a step.
const resting_speed = 1.0

fn fastest_current(world: World) -> F64 {
  world.survey.liquid.map(cell => world.currents.at(grid.center_of(cell)).length()).max() else 0.0
}

fn expect_rest(edit player: Player, seconds: Int) {
  for _ in 0..seconds * 60 {
    player.apply(:step)
    expect player.world.bubbles.free.is_empty() and player.world.spray.drops.is_empty()
    expect fastest_current(player.world) < resting_speed
  }
}

// A bottle with sloping shoulders, a minute after it was filled up to them.
fn shouldered_bottle(seconds_of_pour: F64) -> Player {
  var player = Player(Scene.blank.lay())
  drag(edit player, :mirror, [(70.0, 85.0), (90.0, 85.0), (90.0, 60.0), (74.0, 55.0), (74.0, 35.0)])
  pour(edit player, 70.0, 75.0, seconds_of_pour)
  play(edit player, 60)
  player
}

test "water at a sloping shoulder is at rest in a minute, with no bubble and no trapped gas" {
  set_time_limit(8m)
  var player = shouldered_bottle(each(6.6, 6.8, 7.0, 7.2, 8.0))
  expect_rest(edit player, 60)
  expect player.world.ledger.trapped.sum() == 0
}

test "once it's at rest, stirring starts dozens of bubbles, and a scratch starts a string" {
  set_time_limit(4m)
  var stirred = shouldered_bottle(7.0), scratched = copy stirred, started = Set<Int>()
  stirred.apply(:press(:stir, point(70.0, 75.0)))
  for step in 0..120 {
    stirred.apply(:move(point(if step / 20 % 2 == 0 { 58.0 } else { 82.0 }, 75.0)))
    stirred.apply(:step)
    for bubble in stirred.world.bubbles.free { started.add(bubble.serial) }
  }

  expect started.size >= 24

  click(edit scratched, :scratch, 70.0, 83.0)
  play(edit scratched, 5)
  string = scratched.world.bubbles.free.filter(bubble => bubble.body.at.y > 62.0)
  expect string.size >= 3 and string.all(bubble => bubble.body.at.x.is_near(70.0, 3.0))
}

// ## Any open vessel, at any level

type Shape = shouldered | zigzag | leaning_neck | funnel

fn between(edit rng: Rng, low: F64, high: F64) -> F64 { grid.mix(low, high, rng.float()) }

// Pours about this many cells of water, from just over the floor.
fn fill(edit player: Player, cells: F64) { pour(edit player, 70.0, 82.0, cells / 130.0) }

// Most are filled to somewhere on their slope, which may be anything from level to steep.
fn filled_vessel(shape: Shape, seed: Int) -> Player {
  var player = Player(Scene.blank.lay()), rng = random.new(seed)
  (half, neck) = (between(edit rng, 8.0, 24.0), between(edit rng, 2.5, 6.0))
  (body, rise) = (between(edit rng, 6.0, 14.0), rng.float().powi(2) * 16.0)
  (floor, in_body) = (between(edit rng, 84.5, 85.5), (2.0 * half - 1.5) * (body - 2.0))
  (corner, throat) = (floor - body, floor - body - rise)
  match shape {
    :shouldered => {
      side = [(half, floor), (half, corner), (neck, throat), (neck, 30.0)]
      drag(edit player, :mirror, [(70.0, floor)] + side.map(((out, y)) => (70.0 + out, y)))
      fill(edit player, in_body + rng.float() * (rise + 3.0) * (half + neck))
    }
    :zigzag => {
      var path: List<(F64, F64)> = [(70.0 - half, floor), (70.0 + half, floor)], y = corner
      for _ in 0..4 {
        path.insert(0, (70.0 - between(edit rng, 2.5, 20.0), y))
        path.push((70.0 + between(edit rng, 2.5, 20.0), y))
        y -= between(edit rng, 1.0, 10.0)
      }

      drag(edit player, :draw, path)
      fill(edit player, between(edit rng, 100.0, 600.0))
    }
    :leaning_neck => {
      lean = between(edit rng, -40.0, 40.0)
      side = [(half, floor), (half, corner), (neck, corner - 6.0), (neck, corner - 20.0)]
      path = side.reversed().map(((out, y)) => (-out, y)) + side
      drag(edit player, :draw, path.map(((out, y)) => {
        (70.0 + out + (if y < corner - 6.0 { lean } else { 0.0 }), y)
      }))

      fill(edit player, in_body + between(edit rng, 3.0, 9.0) * (half + neck))
    }
    :funnel => {
      drag(edit player, :mirror, [(70.0, floor), (70.0 + neck, floor), (76.0 + 2.0 * half, throat)])
      fill(edit player, rng.float() * half * 2.0 * (body + rise))
    }
  }

  player
}

test "in any smooth, open vessel, water is at rest in a minute and starts no more bubbles" (
  shape: Shape,
  seed: u16,
) {
  set_time_limit(20m)
  var player = filled_vessel(shape, seed)
  play(edit player, 60)
  expect_rest(edit player, 20)
}

// Where glass overhangs, it keeps some of the gas that the water gives off.
type Trap = wavy_shoulder | bell

fn filled_trap(trap: Trap, seed: Int) -> Player {
  var player = Player(Scene.blank.lay()), rng = random.new(seed)
  (half, top, dip) = (between(edit rng, 12.0, 20.0), between(edit rng, 68.0, 73.0), rng.float())
  var side: List<(F64, F64)> = [(70.0, 85.0), (70.0 + half, 85.0)]
  match trap {
    :wavy_shoulder => {
      for k in 0..=4 {
        side.push(
          (grid.mix(70.0 + half, 74.0, F64(k) / 4.0), top + F64(k) * dip + rng.float() * 3.0)
        )
      }

      drag(edit player, :mirror, side + [(74.0, 40.0)])
      fill(edit player, 2.0 * half * (83.0 - top) + rng.float() * 60.0)
    }
    :bell => {
      drag(edit player, :mirror, side + [(70.0 + half, 55.0)])
      (out, rim) = (between(edit rng, 3.0, 8.0), top + 1.0 + dip * 6.0)
      apex = (between(edit rng, 70.0 - out, 70.0 + out), top)
      drag(edit player, :draw, [(70.0 - out, rim), apex, (70.0 + out, rim + rng.float())])
      fill(edit player, 2.0 * half * 20.0)
    }
  }

  player
}

test "gas that's caught under smooth glass never churns the water into bubbles" (
  trap: Trap,
  seed: u16,
) {
  set_time_limit(20m)
  var player = filled_trap(trap, seed)
  play(edit player, 60)
  for _ in 0..30 * 60 {
    player.apply(:step)
    expect player.world.bubbles.free.is_empty()
  }
}

test "gas that has filled a hollow to its brim leaves the water at rest" {
  set_time_limit(8m)
  (trap, seed) =
    each((Trap.wavy_shoulder, 20), (Trap.wavy_shoulder, 62), (Trap.bell, 1), (Trap.bell, 42))
  var player = filled_trap(trap, seed)
  play(edit player, 60)
  expect_rest(edit player, 30)
  expect player.world.regions.all.any(region => region.kind == :pocket)
}

test "water that creeps in under a slope doesn't squeeze a cell of air against the glass" {
  var player = filled_vessel(:shouldered, 112)
  play(edit player, 60)
  expect_rest(edit player, 5)
}
