// Marks where gas escapes. This is only for show: the ledger has already written the gas off.
import random { Rng }
import ./body { Body }
import ./glass { Glass }
import ./grid { Cell, point, tick }
import ./laws
import ./ledger { Ledger }
import ./regions { Regions }
import ./survey { Survey }

const max_wisps = 1000

// A wisp is a puff of gas, or else the spark of water that a bubble flicks up as it bursts. Its
// `age` runs from 0.0 to 1.0.
pub data Wisp { body: Body, is_spark: Bool, age: F64 = 0.0 }

pub type Mist { pub readonly wisps: List<Wisp> = [], rng: Rng }

pub fn Mist.new() -> Mist { Mist { rng: random.new(5) } }

// Blows smoke out of a pocket that has just opened. The ledger must still have its old pressure.
pub fn Mist.mark_pops(edit self, ledger: Ledger, regions: Regions) {
  for cell in regions.cells_of(regions.sky()) {
    released = F64(ledger.pressure[cell] - laws.open_air) / F64(laws.open_air)
    if released > 0.1 { @add(cell, 12.0 + released * 26.0) }
  }
}

// Marks the gas that's about to be vented from the sky.
pub fn Mist.mark_escapes(edit self, ledger: Ledger, survey: Survey, regions: Regions) {
  for cell in regions.cells_of(regions.sky()) {
    if ledger.trapped[cell] == 0 { continue }
    volume = F64(ledger.trapped[cell]) / F64(laws.cell_of_gas)
    below = cell + grid.columns
    is_leak = survey.is_solid(below)
    if @rng.float() < volume * 2.0 {
      @add(cell, if is_leak { 22.0 } else { 4.0 })
    }

    if survey.is_liquid(below) and volume > 0.25 { @add(cell, 34.0, is_spark: true) }
  }
}

fn Mist.add(edit self, cell: Cell, speed: F64, is_spark: Bool = false) {
  // New wisps thin out as the limit nears, or heavy smoke would come in bursts.
  if @rng.float() >= (1.0 - F64(@wisps.size) / F64(max_wisps)).powi(2) { return }
  body = Body {
    at: grid.center_of(cell) + grid.scatter(edit @rng, 0.45),
    velocity: (point(0.0, -1.0) + grid.scatter(edit @rng, 0.4)) * speed,
  }

  @wisps.push(Wisp { body, is_spark })
}

pub fn Mist.step(edit self, glass: Glass, time: F64) {
  for edit wisp in @wisps {
    if wisp.is_spark {
      wisp.body.velocity.y += grid.gravity * tick
      wisp.age += tick / 0.6
    } else {
      draft = point((wisp.body.at.y * 0.3 + time * 0.9).sin() * 4.0, -6.0)
      wisp.body.velocity = wisp.body.velocity.mix(draft, 0.05)
      wisp.age += tick / 3.5
    }

    _ = wisp.body.advance(glass, 0.3)
  }

  @wisps.retain(wisp => wisp.age < 1.0)
}
