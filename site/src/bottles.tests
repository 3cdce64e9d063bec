// What a viewer sees who fills a bottle, caps it and leaves it alone. Each bottle stands at x = 69.
import random
import ./glass { tight }
import ./grid { Point, point }
import ./helpers { click, drag, pour, run }
import ./readings { Gauge }
import ./scenes { Scene }
import ./vessels { Inspector, Vessel, closed_vessels }
import ./world { World }
import ./laws

const floor = 85.0

fn pressure_in_bottle(world: World) -> Int {
  world.ledger.pressure[grid.cell_at(point(69.0, floor - 2.0))]
}

fn is_in_bottle(world: World, at: Point) -> Bool {
  54.0 < at.x < 84.0 and at.y > world.glass.caps[0].from.y
}

fn free_bubbles(world: World) -> Int {
  world.bubbles.free.count(bubble => is_in_bottle(world, bubble.body.at))
}

// The still life, just as its bottle is capped after a top-up.
fn topped_up(pour_seconds: F64, wait_seconds: Int) -> World {
  var world = Scene.still_life.lay()
  pour(edit world, 69.0, 15.0, pour_seconds)
  run(edit world, wait_seconds)
  world.glass.tighten(tight)
  world
}

// An empty table with a bottle that's drawn with Mirror. The two widths are from its middle.
fn drawn_bottle(body: F64, neck: F64, height: F64, scratches: Int) -> World {
  var world = Scene.blank.lay()
  side = [(0.0, 0.0), (body, 0.0), (body, 0.55), (neck, 0.7), (neck, 1.0)]
  drag(edit world, :mirror, side.map(((out, up)) => (69.0 + out, floor - up * height)))
  for k in 0..scratches {
    click(edit world, :scratch, 67.5 + F64(k % 2) * 3.0, floor - 1.5 - F64(k))
  }

  world
}

fn closed_bottle(world: World) -> Vessel {
  inside = grid.cell_at(point(69.0, floor - 2.0))
  bottle = closed_vessels(world.glass).first_where(vessel => vessel.has[inside])
    else panic("the bottle should be closed")
  expect not bottle.is_on_table
  bottle
}

// The gas in other glasses and in puddles, which is all that may escape while the bottle is tight.
fn gas_outside_bottle(world: World) -> Int {
  world.ledger.charge() - world.ledger.escaped - closed_bottle(world).stock(world).gas
}

// Leaves a bottle alone from the moment that it's capped, and returns the most bubbles that it had.
fn watch_pressure(edit world: World, seconds: Int) -> Int {
  most_escaped = world.ledger.escaped + gas_outside_bottle(world)
  var highest = 0, most_bubbles = 0, inspector = Inspector()
  for _ in 0..seconds * 60 {
    inspector.step(edit world)
    pressure = pressure_in_bottle(world)
    highest = max(highest, pressure)
    expect highest - 300 <= pressure <= 5000
    expect world.ledger.escaped <= most_escaped

    // The dial, the meter and the bubbles all have that same pressure.
    expect world.pressure_on(world.glass.caps[0]) == pressure
    match Gauge.of(world.ledger, world.regions) {
      some(gauge) => expect gauge.bars == F64(pressure) / 1000.0
      none => expect world.regions.all.all(region => region.kind != :drink or region.size() < 20)
    }

    for bubble in world.bubbles.free {
      if is_in_bottle(world, bubble.body.at) and bubble.body.at.x.is_near(69.0, 1.0) {
        expect world.ledger.pressure[bubble.body.cell()] == pressure
      }
    }

    most_bubbles = max(most_bubbles, free_bubbles(world))
  }

  most_bubbles
}

fn expect_calm(edit world: World, seconds: Int) {
  bubbles_when_capped = free_bubbles(world)
  expect 2 * watch_pressure(edit world, seconds) <= 3 * bubbles_when_capped
  expect pressure_in_bottle(world) > 3000 and free_bubbles(world) <= 5
}

test "a bottle that's topped up and capped builds its pressure, and doesn't erupt" {
  set_time_limit(15m)
  (pour_seconds, wait_seconds) =
    each((2.0, 3), (0.5, 1), (0.5, 12), (1.0, 1), (1.0, 12), (5.0, 1), (5.0, 12))
  var world = topped_up(pour_seconds, wait_seconds)
  expect_calm(edit world, 30)
}

test "a drawn bottle that has overflowed is calm under a cap that's fitted below the surface" {
  set_time_limit(4m)
  var world = drawn_bottle(10.0, 4.0, 42.0, 2)
  pour(edit world, 69.0, 41.0, 8.0)
  run(edit world, 3)
  expect world.ledger.spilled > 0 and world.survey.is_liquid(grid.cell_at(point(69.0, 50.0)))
  click(edit world, :cap, 69.0, 51.0)
  expect_calm(edit world, 30)
}

test "a full bottle that has been stilled still pops" {
  set_time_limit(4m)
  var world = topped_up(2.0, 3)
  run(edit world, 30)
  world.glass.tighten(0)

  // It takes a twentieth of a second to blow off the puddle that the overflow left on the cap.
  for _ in 0..3 { world.step() }
  expect pressure_in_bottle(world) == 1000 and free_bubbles(world) > 300
}

test "chilling a full bottle that has been stilled lowers its pressure, and starts no bubbles" {
  set_time_limit(4m)
  var world = topped_up(2.0, 3)
  run(edit world, 30)
  world.thermostat = 0
  for _ in 0..30 * 60 {
    (pressure, bubbles) = (pressure_in_bottle(world), free_bubbles(world))
    world.step()

    // A millibar is rounding.
    expect pressure_in_bottle(world) <= pressure + 1 and free_bubbles(world) <= bubbles
  }

  expect pressure_in_bottle(world) < 2500 and free_bubbles(world) == 0
}

fn water_in_bottle(world: World) -> Int { closed_bottle(world).stock(world).water }

test "pouring inside a capped bottle fills it, and then stops" {
  set_time_limit(4m)
  var world = Scene.still_life.lay()
  world.glass.tighten(tight)
  pour(edit world, 69.0, each(22.0, 60.0), 3.0)
  expect closed_bottle(world).cells.size == 1346

  // The last few units are too little to share among a tick's drops.
  expect 13_459_998 <= water_in_bottle(world) <= 13_460_000
  poured = world.ledger.poured
  pour(edit world, 69.0, 60.0, 17.0)
  expect world.ledger.poured == poured
}

test "pouring inside a loosely capped bottle only makes up for what leaks" {
  set_time_limit(4m)
  var world = Scene.still_life.lay()
  world.glass.tighten(50)
  for _ in 0..10 {
    pour(edit world, 69.0, 60.0, 1.0)
    expect water_in_bottle(world) <= 13_460_000
  }

  expect water_in_bottle(world) > 13_000_000 and world.ledger.spilled > 0
}

// The meter has to say so, and it has to be true at each of the bottle's scratches.
fn expect_stilled(world: World) {
  gauge = Gauge.of(world.ledger, world.regions) else panic("there's no drink")
  expect gauge.verdict() == "The pressure has all but stilled it."
  expect free_bubbles(world) <= 3
  for scratch in world.scratches.all {
    if is_in_bottle(world, scratch.at) {
      expect world.ledger.excess(grid.cell_at(scratch.at)) < laws.cell_of_gas / 10
    }
  }
}

test "the still life's bottle is hushed within a minute, while the open glasses fizz on" {
  set_time_limit(4m)
  var world = Scene.still_life.lay()
  world.glass.tighten(tight)

  // The strings thin out slowly enough to watch.
  run(edit world, 5)
  at_five_seconds = free_bubbles(world)
  run(edit world, 5)
  at_ten_seconds = free_bubbles(world)
  expect world.scratches.all.any(
    scratch => is_in_bottle(world, scratch.at)
      and world.bubbles.free.any(bubble => (bubble.body.at - scratch.at).length() < 6.0)
  )

  run(edit world, 5)
  expect at_five_seconds > at_ten_seconds > free_bubbles(world) > 3

  run(edit world, 45)
  expect_stilled(world)
  expect world.bubbles.free.count(bubble => bubble.body.at.x < 50.0) > 20

  var lowest = [0.0; 3], longest_climb = 0.0
  for _ in 0..20 {
    for k, raisin in world.morsels.all {
      lowest[k] = max(lowest[k], raisin.body.at.y)
      longest_climb = max(longest_climb, lowest[k] - raisin.body.at.y)
    }

    run(edit world, 1)
  }

  expect longest_climb > 20.0
}

// What may have happened to a bottle just before it's left alone.
type History = nothing | raisin | mint | pop | slow_turn | pour_under_cap

// A bottle of any shape, just as it's capped. A fill of 0.2 leaves it two thirds empty, and one of
// 0.9 overflows it.
fn any_capped_bottle(seed: Int, history: History, least_fill: F64 = 0.2) -> World {
  var rng = random.new(seed)
  (body, height) = (6.0 + rng.float() * 4.0, 22.0 + rng.float() * 12.0)
  var world = drawn_bottle(body, 3.0 + rng.float() * 3.0, height, rng.below(6))
  (mouth, inside) = (floor - height, point(69.0, floor - 5.0))
  pour(edit world, 69.0, mouth, (body * height * (least_fill + rng.float())).floor() / 60.0)
  if history == :raisin { world.drop_in(:raisin, inside) }
  if history == :mint { world.drop_in(:mint, inside) }
  run(edit world, rng.below(5))

  click(edit world, :cap, 69.0, mouth + (1.0 + rng.float() * 7.0))
  if history == :pour_under_cap { pour(edit world, inside.x, inside.y, 2.0) }
  if history is :pop | :slow_turn {
    run(edit world, 2)
    world.glass.tighten(if history == :pop { 0 } else { 50 })
    run(edit world, 1)
    world.glass.tighten(tight)
  }

  world
}

// Leaves a bottle alone for half a minute from the moment that it's capped.
fn expect_hush(edit world: World) {
  _ = watch_pressure(edit world, 20)

  // By now the water has to be too slow for an eddy to start a bubble.
  var inspector = Inspector()
  for _ in 0..10 * 60 {
    inspector.step(edit world)
    for cell in world.survey.liquid {
      if world.chambers.around(cell) is not none { expect world.currents.down[cell].abs() < 13.0 }
    }
  }

  expect pressure_in_bottle(world) > 1000 and free_bubbles(world) <= 5
}

test "in any closed bottle that's left alone, the pressure rises and stays, and the bubbles stop" (
  seed: u16,
  history: History,
) {
  set_time_limit(20m)
  var world = any_capped_bottle(seed, history)
  expect_hush(edit world)
}

test "any full bottle is hushed in half a minute, however few scratches it has" (seed: u16) {
  set_time_limit(20m)
  var world = any_capped_bottle(seed, :nothing, least_fill: 0.9)
  expect_hush(edit world)
  expect_stilled(world)
}

test "a bottle is calm even if it's capped while a mint has thrown most of its drink in the air" {
  var world = any_capped_bottle(32, :mint)
  expect_hush(edit world)
}

test "a few cells of gas under a cap don't keep the water churning" {
  set_time_limit(4m)
  var world = any_capped_bottle(each(108, 1500), :nothing, least_fill: 0.9)
  expect_hush(edit world)
  expect_stilled(world)
}

test "a bottle that's half empty is hushed too" {
  var world = any_capped_bottle(63, :nothing)
  expect_hush(edit world)
  expect_stilled(world)
}

test "a bottle that's capped on more water than it has room for comes to rest" {
  set_time_limit(4m)
  (seed, least_fill) = each((88, 0.2), (400, 0.9))
  var world = any_capped_bottle(seed, :nothing, least_fill: least_fill)
  expect_hush(edit world)
  expect_stilled(world)
}
