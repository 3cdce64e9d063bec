// What a viewer sees who fills smooth, open glass and leaves it alone.
import ./grid { point }
import ./helpers { click, drag, play, pour }
import ./player { Player }
import ./scenes { Scene }
import ./world { World }

// In cells a second. Water that's slower than this doesn't move a fiftieth of a cell in a step.
const resting_speed = 1.0

fn fastest_current(world: World) -> F64 {
  world.survey.liquid.map(cell => world.currents.at(grid.center_of(cell)).length()).max() else 0.0
}

fn expect_rest(edit player: Player, seconds: Int) {
  for _ in 0..seconds * 60 {
    player.apply(:step)
    expect player.world.bubbles.free.is_empty() and player.world.spray.drops.is_empty()
    expect fastest_current(player.world) < resting_speed
  }
}

// A bottle with sloping shoulders, a minute after it was filled up to them.
fn shouldered_bottle(seconds_of_pour: F64) -> Player {
  var player = Player(Scene.blank.lay())
  drag(edit player, :mirror, [(70.0, 85.0), (90.0, 85.0), (90.0, 60.0), (74.0, 55.0), (74.0, 35.0)])
  pour(edit player, 70.0, 75.0, seconds_of_pour)
  play(edit player, 60)
  player
}

test "water at a sloping shoulder is at rest in a minute, with no bubble and no trapped gas" {
  set_time_limit(8m)
  var player = shouldered_bottle(each(6.6, 6.8, 7.0, 7.2, 8.0))
  expect_rest(edit player, 60)
  expect player.world.ledger.trapped.sum() == 0
}

test "once it's at rest, stirring starts dozens of bubbles, and a scratch starts a string" {
  set_time_limit(4m)
  var stirred = shouldered_bottle(7.0), scratched = copy stirred, started = Set<Int>()
  stirred.apply(:press(:stir, point(70.0, 75.0)))
  for step in 0..120 {
    stirred.apply(:move(point(if step / 20 % 2 == 0 { 58.0 } else { 82.0 }, 75.0)))
    stirred.apply(:step)
    for bubble in stirred.world.bubbles.free { started.add(bubble.serial) }
  }

  expect started.size >= 24

  click(edit scratched, :scratch, 70.0, 83.0)
  play(edit scratched, 5)
  string = scratched.world.bubbles.free.filter(bubble => bubble.body.at.y > 62.0)
  expect string.size >= 3 and string.all(bubble => bubble.body.at.x.is_near(70.0, 3.0))
}
