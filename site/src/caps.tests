import random
import ./grid { point }
import ./helpers {
  capped_jar, click, drag, full_jar, play, pour, pressure_in_jar, run, still_life, with_caps_at,
}
import ./player { Player }
import ./scenes { Scene }
import ./vessels { closed_vessels }
import ./water
import ./world { World }

test "a cap spans the opening that's under the pointer, and needs a wall on each side" {
  glass = full_jar().glass
  expect fit(glass, point(68.0, 41.0)) == Stroke { from: point(64.5, 43.5), to: point(75.5, 43.5) }
  expect fit(glass, point(60.0, 50.0)) is none
  expect fit(glass, point(70.0, 30.0)) is none
}

test "a tight cap builds pressure until the bubbles stop, and lets nothing out" {
  var world = capped_jar()
  run(edit world, 3)
  expect world.bubbles.free.size > 20
  run(edit world, 40)
  expect pressure_in_jar(world) > 3500 and world.ledger.escaped == 0
  expect world.bubbles.free.size <= 2
}

test "the looser the cap, the less pressure it holds" {
  pressures = [tight, 70, 30, 0].map(tightness => {
    var world = capped_jar()
    world.glass.tighten(tightness)
    run(edit world, 6)
    pressure_in_jar(world)
  })

  expect pressures[0] > pressures[1] > pressures[2] > pressures[3] and pressures[3] == 1000
}

test "taking the cap off all at once sets off a rush of bubbles" {
  var world = capped_jar()
  run(edit world, 15)
  before = world.bubbles.free.size
  world.glass.tighten(0)
  world.step()
  expect pressure_in_jar(world) == 1000 and world.bubbles.free.size > before + 25
}

test "the dial shows the jar's pressure, wherever a wall meets the cap from below" {
  var world = capped_jar()
  x = F64(each(65..=75))
  world.glass.draw(point(x, 47.0), point(x, 48.0))
  run(edit world, 1)
  expect world.pressure_on(world.glass.caps[0]) == pressure_in_jar(world) > 1000
}

test "a bottle that's capped by a click beside its own cap's place can still be loosened" {
  var world = Scene.still_life.lay()
  inside = grid.cell_at(point(69.0, 80.0))
  run(edit world, 1)
  click(edit world, :cap, 69.0, each(16.0, 19.5))
  run(edit world, 4)
  expect world.ledger.pressure[inside] > 2000
  world.glass.tighten(5)
  run(edit world, 4)
  expect world.ledger.pressure[inside] < 1600
}

// A click of the Cap tool, at a height near the jar's mouth.
type Height = Int where 40 <= it <= 52
data Click { height: Height, are_caps_off: Bool }
type Clicks = List<Click> where it.size <= 5

test "however a jar was capped, loosening lets its pressure out" (clicks: Clicks) {
  set_time_limit(4m)
  var world = capped_jar()
  for next in clicks {
    world.glass.tighten(if next.are_caps_off { 0 } else { tight })

    // The drink answers each turn of the caps before the next click.
    for _ in 0..15 { world.step() }
    click(edit world, :cap, 70.0, F64(next.height))
  }

  world.glass.tighten(tight)
  run(edit world, 3)
  before = pressure_in_jar(world)
  world.glass.tighten(5)
  run(edit world, 2)
  expect pressure_in_jar(world) < before
}

test "a cap that's barely on lets out the air that it sealed in, as well as the fizz" {
  var world = capped_jar()
  run(edit world, 4)
  world.glass.tighten(5)
  run(edit world, 10)
  expect pressure_in_jar(world) < 1100
}

type Loose = Int where 5 <= it <= 50

// With no water there's no fizz to keep the pressure up, so the end is known exactly.
test "no loose cap holds pressure for good" (
  sealed_at: laws.Celsius,
  warmed_to: laws.Celsius,
  tightness: Loose,
  is_upturned: Bool,
) {
  set_time_limit(4m)
  var world = World {}
  toward_mouth = point(0.0, if is_upturned { 1.0 } else { -1.0 })
  (left, right) = (point(64.0, 60.0), point(76.0, 60.0))
  world.glass.draw(left, right)
  for corner in [left, right] { world.glass.draw(corner, corner + toward_mouth * 5.0) }
  click(edit world, :cap, 70.0, 60.0 + toward_mouth.y * 3.5)
  for celsius in [sealed_at, warmed_to] {
    world.ledger.set_temperature(celsius)
    world.step()
  }

  inside = grid.cell_at(point(70.0, 60.0) + toward_mouth * 1.5)
  expect (world.ledger.pressure[inside] > 1000) == (warmed_to > sealed_at)
  expect world.pressure_on(world.glass.caps[0]) == world.ledger.pressure[inside]

  world.thermostat = warmed_to
  world.glass.tighten(tightness)
  run(edit world, 4)
  expect world.chambers.all.size == 1 and world.ledger.pressure[inside] <= 1001
}

test "loosening a cap lets nothing through glass that's been drawn over it" {
  var world = capped_jar()
  world.glass.draw(point(64.0, 46.5), point(76.0, 46.5))
  world.glass.tighten(5)
  run(edit world, 2)
  expect world.ledger.escaped == 0
}

test "two jars that share a wall have a seam each, though their caps meet in it" {
  var world = World {}
  drag(edit world, :draw, [(60.5, 44.0), (60.5, 70.0), (80.5, 70.0), (80.5, 44.0)])
  drag(edit world, :draw, [(70.5, 44.0), (70.5, 70.0)])
  for x in [63.0, 78.0] { click(edit world, :cap, x, 46.5) }
  spans = seams(world.glass).map(seam => Set.of(seam.map(cell => cell % columns)).keys().sorted())
  expect spans == [List.filled_by(9, k => 61 + k), List.filled_by(9, k => 71 + k)]
}

test "a jar that stands on its cap shows its pressure on the dial, and drips when it's loosened" {
  var world = World {}
  corners = [point(64.0, 70.0), point(64.0, 44.0), point(76.0, 44.0), point(76.0, 70.0)]
  for k in 1..4 { world.glass.draw(corners[k - 1], corners[k]) }
  click(edit world, :cap, 70.0, 68.5)
  water.fill_up_to(edit world.ledger, world.glass, point(70.0, 50.0))
  run(edit world, 4)
  expect world.pressure_on(world.glass.caps[0]) == pressure_in_jar(world) > 2000
  world.glass.tighten(5)
  run(edit world, 4)
  expect world.ledger.spilled > 0 and pressure_in_jar(world) < 1100
}

test "a cap in a narrow neck that leans is sealed while it's tight, and can be loosened" {
  set_time_limit(4m)
  (middle, toward) = each((0.0, 1.0), (128.0, -1.0))
  walls = [
    (88.0, 36.0), (60.0, 50.0), (50.0, 56.0), (50.0, 80.0), (78.0, 80.0), (78.0, 56.0),
    (66.0, 50.0), (94.0, 36.0),
  ]
  var player = Player(Scene.blank.lay())
  drag(edit player, :draw, walls.map(((x, y)) => (middle + x * toward, y)))
  pour(edit player, 64.0, 65.0, 4.0)
  click(edit player, :scratch, 64.0, 78.0)
  click(edit player, :cap, middle + 82.0 * toward, 40.5)
  (escaped, inside) = (player.world.ledger.escaped, grid.cell_at(point(64.0, 75.0)))
  play(edit player, 10)
  expect player.world.ledger.escaped == escaped and player.world.ledger.pressure[inside] > 2500

  player.set_conditions(20, 5)
  play(edit player, 10)
  expect player.world.ledger.escaped > escaped and player.world.ledger.pressure[inside] < 1500
}

// A small, dry flask with a neck of any width and lean, either way up, and a cap in that. Some have
// more glass drawn or rubbed out around the cap, and more caps.
fn any_capped_flask(seed: Int, slips: Int) -> World {
  var world = World {}, rng = random.new(seed)
  (lean, half) = (rng.float() * 8.0 - 4.0, 1.5 + rng.float() * 4.0)
  (foot, up) = (point(70.0, 50.0) + grid.scatter(edit rng, 0.5), [-1.0, 1.0][rng.below(2)])
  along = point(lean, up)
  (left, right) = (foot - point(half, 0.0), foot + point(half, 0.0))
  world.glass.draw(left, right)
  for corner in [left, right] { world.glass.draw(corner, corner + along * 8.0) }

  middle = foot + along * 5.0
  click(edit world, :cap, middle.x, middle.y)
  for _ in 0..slips {
    at = middle + grid.scatter(edit rng, 1.0) * point(half + 2.0, 3.0)
    match rng.below(4) {
      0 => if fit(world.glass, at) is some(cap) { world.glass.add_cap(cap) }
      1 => world.glass.erase(at, 1.2)
      else => world.glass.draw(at, at + grid.scatter(edit rng, 4.0))
    }
  }

  world
}

type Slips = Int where 0 <= it <= 6

// It goes by the plain model's closed vessels, with the caps on and with them off.
test "whatever only caps shut off loses its pressure when they're loose, and nothing else does" (
  seed: u16,
  slips: Slips,
) {
  set_time_limit(8m)
  var world = any_capped_flask(seed, slips)
  (vessels, all_glass) = (closed_vessels(world.glass), closed_vessels(with_caps_at(world.glass, 0)))
  world.ledger.set_temperature(0)
  world.step()
  world.thermostat = 40
  run(edit world, 4)
  for vessel in vessels { expect world.ledger.pressure[vessel.cells[0]] > 1140 }

  world.glass.tighten(5)
  run(edit world, 20)
  for vessel in vessels {
    pressure = world.ledger.pressure[vessel.cells[0]]
    is_behind_glass = all_glass.any(other => other.has[vessel.cells[0]])
    expect if is_behind_glass { pressure > 1140 } else { pressure < 1010 }
  }
}

test "a cap fits an opening of 34 cells and no wider, and Undo passes over a click that fits none" {
  (right, fits) = each((74.5, true), (75.5, false))
  var player = Player(Scene.blank.lay())
  drag(edit player, :draw, [(40.5, 40.0), (40.5, 60.0)])
  one_line = copy player.world.glass.strokes
  drag(edit player, :draw, [(right, 40.0), (right, 60.0)])
  two_lines = copy player.world.glass.strokes
  click(edit player, :cap, 50.0, 45.0)
  expect player.world.glass.caps.size == (if fits { 1 } else { 0 })

  player.apply(:undo)
  expect player.world.glass.caps.is_empty()
  expect player.world.glass.strokes == (if fits { two_lines } else { one_line })
}

test "fitting a cap tightens them all, and they stay tight when it's taken back" {
  set_time_limit(4m)
  var player = still_life(2)
  bottle_cap = copy player.world.glass.caps
  click(edit player, :cap, 38.0, 27.0)
  expect player.world.glass.caps.size == 2
  player.apply(:undo)
  expect player.world.glass.caps == bottle_cap and player.world.glass.tightness == tight
  play(edit player, 20)
  expect (F64(player.world.pressure_on(bottle_cap[0])) / 1000.0).to_fixed(1) == "4.1"
}
