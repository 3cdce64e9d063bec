import random
import ./glassware
import ./grid { Point, point }
import ./helpers { run }
import ./readings { Gauge }
import ./scenes { Scene }
import ./water
import ./world { World }

fn gauge_of(world: World) -> Gauge {
  Gauge.of(world.ledger, world.regions) else panic("there should be a drink")
}

// The pocket at the top of each of the tank's bells.
fn bells_of(world: World) -> List<Region> {
  [point(55.0, 61.5), point(65.0, 41.5), point(90.0, 53.5)]
    .map(under => world.regions.around(grid.cell_at(under)))
    .filter(region => region.kind == :pocket)
}

// Whether there's a large pocket besides the bells', on its way to the surface.
fn is_burping(world: World) -> Bool {
  world.regions.all.count(region => region.kind == :pocket and region.size() >= 8) > 3
}

test "the open tank reads 1.0 bar while its bells fill and burp" {
  set_time_limit(8m)
  var world = Scene.bells.lay(), has_burped = false
  for second in 1..=120 {
    for _ in 0..60 {
      world.step()
      gauge = gauge_of(world)
      expect gauge.bars.to_fixed(1) == "1.0" and gauge.can_keep.to_fixed(1) == "0.9"
      if is_burping(world) { has_burped = true }
    }

    if second == 30 {
      expect bells_of(world).count(bell => bell.size() > 30) == 3 and has_burped
    }
  }
}

test "the tank builds pressure once it has a lid" {
  set_time_limit(8m)
  var world = Scene.bells.lay()
  run(edit world, 10)
  world.glass.draw(point(35.0, 21.0), point(111.0, 21.0))
  run(edit world, 60)
  expect gauge_of(world).bars > 3.0 and gauge_of(world).verdict().contains("stilled")
}

test "the siphon shows the pressure that pushes its drink over, and its bubbles feel it" {
  set_time_limit(4m)
  var world = Scene.siphon.lay()
  run(edit world, 15)
  bars = gauge_of(world).bars
  expect bars > 1.45
  expect F64(world.ledger.pressure[grid.cell_at(point(50.0, 80.0))]) / 1000.0 == bars

  in_tumbler = grid.cells_near(point(103.0, 72.0), 19.0)
  expect in_tumbler.sum(cell => world.ledger.water[cell]) > 150 * laws.cell_of_water
}

test "a drink that's half open is between the open air's pressure and its pocket's" {
  var world = helpers.full_jar()
  world.glass.draw(point(64.0, 44.0), point(70.0, 44.0))
  world.glass.draw(point(70.0, 44.0), point(70.0, 64.0))
  run(edit world, 4)
  pocket = world.regions.around(grid.cell_at(point(67.0, 46.0)))
  expect 1000 < helpers.pressure_in_jar(world) < pocket.pressure
}

// Sinks a bell of any width between two places, with air in it down to any depth.
fn sink_bell(edit world: World, edit rng: random.Rng, left: F64, right: F64, top: F64) {
  half = 2.5 + rng.float() * ((right - left) / 2.0 - 2.5)
  (x, depth) = (grid.mix(left + half, right - half, rng.float()), 3.0 + rng.float() * 5.0)
  glassware.blow(edit world.glass, [(0.0, 0.0), (half, 0.0), (half, -8.0)], point(x, top))
  for cell in grid.cells_near(point(x, top), half + 8.0) {
    at = grid.center_of(cell)
    if (at.x - x).abs() < half and top < at.y < top + depth { world.ledger.spill(cell) }
  }
}

type Mouth = wide | narrow

test "any open drink is at 1 bar, for its bubbles and the meter, whatever bells are under it" (
  mouth: Mouth,
  seed: u8,
) {
  set_time_limit(4m)
  var world = World {}, rng = random.new(seed)
  neck = if mouth == :wide { 20.0 } else { 5.0 }
  walls = [(0.0, 0.0), (20.0, 0.0), (20.0, 8.0), (20.0, 44.0), (neck, 56.0), (neck, 78.0)]
  glassware.stand(edit world.glass, walls, 70.0)
  water.fill_up_to(edit world.ledger, world.glass, point(70.0, F64(rng.between(16, 36))))
  for top in [48.0, 60.0, 72.0][rng.below(3)..] { sink_bell(edit world, edit rng, 54.0, 86.0, top) }

  floor = grid.cell_at(point(70.0, 83.0))
  var is_squeezed = false
  for _ in 0..30 {
    world.step()
    if world.regions.all.any(region => region.pressure > 1050) { is_squeezed = true }
    expect world.ledger.pressure[floor] == 1000 and gauge_of(world).bars == 1.0
  }

  // The gas in the bells is pressed all the same, though it bounces at first.
  expect is_squeezed
}
