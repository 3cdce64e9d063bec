import random
import ./grid { point }
import ./helpers { click, drag, full_jar, play, still_life, with_caps_at }
import ./player { Player }
import ./scenes { Scene }
import ./tools { Tool }

fn places_of(player: Player) -> List<Point> {
  player.world.scratches.all.map(scratch => scratch.at)
}

test "only glass can be scratched" {
  var world = full_jar()
  for at in [point(30.0, 50.0), point(30.0, 86.5), point(-40.0, 50.0), point(70.0, 60.0)] {
    world.scratches.add(world.glass, at)
  }

  expect world.scratches.all.map(scratch => scratch.at) == [point(70.0, 60.0)]
}

test "a scratch goes with the wall that gave it a back, and one Undo returns both" {
  var player = Player(Scene.blank.lay())
  drag(edit player, :mirror, [(70.0, 85.0), (77.0, 85.0), (77.0, 55.0)])
  for y in [60.0, 80.0] { click(edit player, :scratch, 70.0, y) }
  whole = copy player.world.glass
  drag(edit player, :erase, [(77.0, 53.0), (76.0, 70.0)])
  expect places_of(player) == [point(70.0, 80.0)]
  player.apply(:undo)
  expect places_of(player) == [point(70.0, 60.0), point(70.0, 80.0)]
  expect player.world.glass.strokes == whole.strokes
}

test "a hole lets water out, and takes no scratch" {
  var player = still_life(2)
  before = places_of(player)
  click(edit player, :erase, 83.0, 60.0)
  play(edit player, 5)
  expect player.world.ledger.spilled > 0 and places_of(player) == before and before.size == 6
}

test "a jar that stands on its cap keeps its scratch when that's popped, but not when it's erased" {
  var player = Player(Scene.blank.lay())
  drag(edit player, :mirror, [(70.0, 44.0), (77.0, 44.0), (77.0, 70.0)])
  click(edit player, :cap, 70.0, 68.5)
  click(edit player, :scratch, 70.0, 55.0)
  click(edit player, :cap, 70.0, 68.5)
  expect not player.world.glass.are_caps_on()
  for tool in [Tool.draw, :erase] { click(edit player, tool, 20.0, 20.0) }
  expect places_of(player) == [point(70.0, 55.0)]

  player.set_conditions(20, 100)
  click(edit player, :erase, 70.0, 68.5)
  expect player.world.glass.caps.is_empty() and places_of(player).is_empty()
}

// Whether there's a wall within 2 cells or a back, with the caps either on or off. This says so in
// its own words, since the Scratch tool and the eraser both go by `grounds_at`, and would share its
// slips.
fn has_glass_at(walls: Glass, at: Point) -> Bool {
  [0, 100].any(tightness => {
    turned = with_caps_at(walls, tightness)
    is_at_wall = turned.strokes.any(stroke => stroke.distance_to(at) <= 2.0)
    is_on_glass = is_at_wall or Backs(turned).has(grid.cell_at(at))

    // The tool finds that same glass, anywhere but just over the table.
    var fresh = Scratches()
    fresh.add(turned, at)
    expect is_on_glass == not fresh.all.is_empty() or (is_at_wall and at.y > 86.0)
    is_on_glass
  })
}

test "Erase leaves no scratch on nothing, and takes no other that it didn't touch" {
  set_time_limit(8m)
  seed = each(0..12)
  var player = Player(Scene.all[seed % 4].lay()), rng = random.new(seed)
  for _ in 0..80 {
    at = point(72.0, 54.0) + grid.scatter(edit rng, 1.0) * point(40.0, 32.0)
    click(edit player, :scratch, at.x, at.y)
  }

  for _ in 0..12 {
    (strokes, before) = (copy player.world.glass.strokes, places_of(player))
    from = strokes[rng.below(strokes.size)].middle()
    path = glass.Stroke { from, to: from + point(0.0, rng.float() * 25.0) }
    drag(edit player, :erase, [(from.x, from.y), (path.to.x, path.to.y)])
    for at in before {
      is_on_glass = has_glass_at(player.world.glass, at)
      if places_of(player).has(at) {
        expect is_on_glass
      } else {
        expect not is_on_glass or path.distance_to(at) <= 2.7
      }
    }
  }
}

test "scratches keep 1.6 cells apart, and Undo passes over a click that was too near" {
  var player = Player(Scene.blank.lay())
  drag(edit player, :mirror, [(70.0, 85.0), (77.0, 85.0), (77.0, 55.0)])
  cup = copy player.world.glass
  for x in [70.0, 71.5] { click(edit player, :scratch, x, 70.0) }
  expect places_of(player) == [point(70.0, 70.0)]
  click(edit player, :scratch, 71.7, 70.0)
  expect places_of(player) == [point(70.0, 70.0), point(71.7, 70.0)]
  for _ in 0..2 { player.apply(:undo) }
  expect places_of(player).is_empty() and player.world.glass == cup
}

test "the eraser reaches a scratch from 2.7 cells away" {
  var player = still_life(2)
  (before, walls) = (places_of(player), copy player.world.glass)
  click(edit player, :erase, 74.2, 72.0)
  expect places_of(player) == before and before.has(point(77.0, 72.0)) and not player.can_undo()
  click(edit player, :erase, 74.4, 72.0)
  expect places_of(player) == before.filter(at => at != point(77.0, 72.0))
  expect player.world.glass == walls
}
