import random
import ./actions { Action }
import ./helpers { all_bubbles, capped_jar, pressure_in_jar, run, scratched_jar }
import ./scenes { Scene }
import ./tools { Gesture, Tool }
import ./vessels { Inspector }

test "a warm drink goes flat sooner than a cold one" {
  lost = [2, 20, 38].map(celsius => {
    var world = scratched_jar()
    world.thermostat = celsius
    run(edit world, 8)
    world.ledger.charge() - world.ledger.dissolved.sum()
  })

  expect lost[0] < lost[1] < lost[2]
}

test "chilling a sealed jar draws its gas back into the water" {
  var world = capped_jar()
  run(edit world, 20)
  (pressure, dissolved) = (pressure_in_jar(world), world.ledger.dissolved.sum())
  world.thermostat = 0
  run(edit world, 20)
  expect pressure_in_jar(world) < pressure - 400 and world.ledger.dissolved.sum() > dissolved
  expect world.ledger.bubbles.sum() == 0
}

// The ledger's proofs can't see whether the rest of the world agrees with it, so these tests do.
fn expect_sound(world: World) {
  ledger = world.ledger
  bubbles = all_bubbles(world)
  expect Set.of(bubbles.map(bubble => bubble.id)).size == bubbles.size
  expect bubbles.sum(bubble => ledger.bubbles[bubble.id]) == ledger.bubbles.sum()
  expect world.spray.drops.sum(drop => ledger.water[drop.place])
    == ledger.water[grid.cell_count..].sum()
  expect bubbles.all(bubble => bubble.body.at.is_finite())
  expect (world.currents.across + world.currents.down).all(speed => speed.is_finite())
  for cell in 0..grid.cell_count {
    if world.glass.is_solid(cell) { expect ledger.water[cell] == 0 and ledger.trapped[cell] == 0 }
  }

  expect_open_pressures(world)
  expect_lawful_growth(world)
}

// Outside the closed vessels, the sky is at one atmosphere, and a drink is between the lowest and
// the highest pressure of the air that touches it.
fn expect_open_pressures(world: World) {
  (regions, pressure) = (world.regions, world.ledger.pressure)
  expect regions.cells_of(regions.sky()).all(cell => pressure[cell] == 1000)
  for drink in regions.all {
    cells = regions.cells_of(drink)
    if drink.kind != :drink or world.chambers.around(cells[0]) is not none { continue }
    air = cells.flat_map(cell => grid.neighbors(cell).filter(other => world.survey.is_air(other)))
    own = pressure[cells[0]]
    expect cells.all(cell => pressure[cell] == own)
    expect air.any(cell => pressure[cell] <= own) and air.any(cell => pressure[cell] >= own)
  }
}

// Each bubble that grows, in gas or in size, has to be in the very cell that had gas to spare.
fn expect_lawful_growth(before: World) {
  var after = copy before
  after.move_bubbles()
  radii = Map.of(all_bubbles(before), bubble => (bubble.id, bubble.radius))
  for bubble in all_bubbles(after) {
    has_swollen = bubble.radius > (radii.get(bubble.id) else 0.0)
    if has_swollen or after.ledger.bubbles[bubble.id] > before.ledger.bubbles[bubble.id] {
      cell = bubble.body.cell()
      (water, pressure) = (before.ledger.water[cell], before.regions.around(cell).pressure)
      expect before.ledger.dissolved[cell] > laws.capacity(water, pressure, before.ledger.celsius)
    }
  }
}

type Move = drag(Tool, from: (i8, i8), to: (i8, i8)) | turn_cap(glass.Tightness) | heat(Celsius)

// Returns the move's press, if it had one. It holds the tool itself, and not through a Player,
// since the inspector has to make each step.
fn make_move(
  edit world: World,
  edit inspector: Inspector,
  move: Move,
  spread: F64,
) -> ignorable Gesture? {
  var gesture: Gesture? = none
  match move {
    :turn_cap(tightness) => world.glass.tighten(tightness)
    :heat(celsius) => world.thermostat = celsius
    :drag(tool, from, to) => {
      gesture = Gesture(edit world, tool, near_jar(from, spread))
      if edit gesture is some(held) { held.move(edit world, near_jar(to, spread)) }
    }
  }

  for _ in 0..12 {
    if edit gesture is some(held) { held.hold(edit world) }
    inspector.step(edit world)
  }

  gesture
}

fn near_jar(offset: (i8, i8), spread: F64) -> Point {
  grid.point(70.0, 56.0) + grid.point(F64(offset.0), F64(offset.1)) * spread
}

type Moves = List<Move> where it.size <= 12

test "a jar stays sound, whatever the viewer does" (moves: Moves, is_wild: Bool) {
  set_time_limit(4m)
  var world = capped_jar(), inspector = Inspector()
  for move in moves {
    make_move(edit world, edit inspector, move, if is_wild { 1.0 } else { 0.12 })
    expect_sound(world)
  }
}

test "each scene stays sound through a long spell of rough play" {
  set_time_limit(8m)
  scene = Scene.all[each(0..Scene.all.size)]
  var world = scene.lay(), rng = random.new(Int(scene)), inspector = Inspector()
  for _ in 0..120 {
    from = (i8(rng.between(-100, 100)), i8(rng.between(-100, 70)))
    to = (from.0 + i8(rng.between(-25, 25)), from.1 + i8(rng.between(-25, 25)))
    make_move(edit world, edit inspector, :drag(any_tool(edit rng), from, to), 0.5)
    expect_sound(world)
  }
}

// The scenes' play is spread too wide to keep a vessel closed, and never turns a cap or chills it.
test "a closed vessel stays sound through a long spell of rough play" {
  set_time_limit(8m)

  // In the last of these, a chamber's plain air comes to just half a unit over a whole number.
  seed = each(List.filled_by(24, k => k) + [526])
  is_bottle = seed % 4 == 0
  var world = if is_bottle { Scene.still_life.lay() } else { capped_jar() }
  var rng = random.new(seed), inspector = Inspector()
  world.glass.tighten(glass.tight)
  for _ in 0..60 {
    make_move(edit world, edit inspector, rough_move(edit rng), if is_bottle { 0.28 } else { 0.13 })
    expect_sound(world)
  }
}

test "a closed vessel stays sound through rough play that's often taken back" {
  set_time_limit(8m)
  var world = capped_jar(), rng = random.new(each(0..16)), inspector = Inspector()
  var actions = List<Action>()
  for _ in 0..60 {
    move = if rng.below(5) == 0 {
      Move.drag(:erase, (0, 90), (60, 90))
    } else {
      rough_move(edit rng)
    }

    if make_move(edit world, edit inspector, move, 0.13) is some(held) { actions.push(held.action) }
    for _ in 0..[0, 0, 1, 3][rng.below(4)] {
      if actions.pop() is some(last) { last.take_back(edit world) }
    }

    inspector.step(edit world)
    expect_sound(world)
  }
}

// Any but the lens, which doesn't touch the world.
fn any_tool(edit rng: random.Rng) -> Tool {
  tools = Tool.all.filter(tool => tool != :lens)
  tools[rng.below(tools.size)]
}

// The eraser is rare, or most of the play would be with a broken vessel.
fn rough_move(edit rng: random.Rng) -> Move {
  from = (i8(rng.between(-60, 60)), i8(rng.between(-110, 110)))
  to = (i8(rng.between(-60, 60)), i8(rng.between(-110, 110)))
  var tool = any_tool(edit rng)
  if tool == :erase and rng.below(4) > 0 { tool = :pour }
  match rng.below(10) {
    0 => :turn_cap([0, 100, 100, 50, 5][rng.below(5)])
    1 => :heat(rng.below(41))
    else => :drag(tool, from, to)
  }
}

test "a sealed jar can be overfilled and then opened" {
  var world = capped_jar(), inspector = Inspector()
  for _ in 0..20 {
    make_move(edit world, edit inspector, :drag(:pour, (0, 0), (0, 0)), 1.0)
  }

  expect_sound(world)
  world.glass.tighten(0)
  run(edit world, 10)
  expect_sound(world)
  expect 10.0 < helpers.depth_at(world, 70) < 27.0
}

test "a mint's bubbles grow lawfully in water that's only just over its limit" {
  var world = capped_jar(), inspector = Inspector()
  moves: List<Move> = [
    :heat(0), :heat(0), :drag(:cap, (0, 0), (0, 0)), :drag(:mint, (0, 0), (0, 0)),
    :drag(:pour, (0, 0), (0, 2)),
  ]
  for move in moves {
    make_move(edit world, edit inspector, move, 0.12)
    expect_sound(world)
  }
}
