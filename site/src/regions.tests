import ./grid { Point, point }
import ./readings { Gauge }
import ./scenes { Scene }
import ./world { World }

fn gauge_of(world: World) -> Gauge {
  Gauge.of(world.ledger, world.regions) else panic("there should be a drink")
}

// The pocket at the top of each of the tank's bells.
fn bells_of(world: World) -> List<Region> {
  [point(55.0, 61.5), point(65.0, 41.5), point(90.0, 53.5)]
    .map(under => world.regions.around(grid.cell_at(under)))
    .filter(region => region.kind == :pocket)
}

// Whether there's a large pocket besides the bells', on its way to the surface.
fn is_burping(world: World) -> Bool {
  world.regions.all.count(region => region.kind == :pocket and region.size() >= 8) > 3
}

test "the open tank reads 1.0 bar while its bells fill and burp" {
  set_time_limit(8m)
  var world = Scene.bells.lay(), has_burped = false
  for second in 1..=120 {
    for _ in 0..60 {
      world.step()
      gauge = gauge_of(world)
      expect gauge.bars.to_fixed(1) == "1.0" and gauge.can_keep.to_fixed(1) == "0.9"
      if is_burping(world) { has_burped = true }
    }

    if second == 30 {
      expect bells_of(world).count(bell => bell.size() > 30) == 3 and has_burped
    }
  }
}
