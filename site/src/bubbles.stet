// Bubbles, from the pit where each is born to the surface where it bursts.
import math { pi }
import random { Rng }
import ./body { Body }
import ./chambers { Chambers }
import ./currents { Currents }
import ./glass { Glass }
import ./grid { Cell, Point, point, tick }
import ./laws
import ./ledger { BubbleId, Ledger, max_bubbles }
import ./regions { Regions }
import ./survey { Survey }

// A bubble that has less gas than this dissolves all at once.
const least_gas = 200

// The ledger has a bubble's gas. Its `id` there passes to another as soon as it's gone, but its
// `serial` never does. `gain` is the gas that it took in during the last step, and `burst_with`
// what it had if it has burst. `life` is the seconds that it will last once it stops rising.
pub type Bubble {
  pub readonly id: BubbleId,
  pub readonly serial: Int,
  pub body: Body,
  pub readonly radius: F64 = 0.0,
  pub readonly gain: Int = 0,
  pub readonly burst_with: Size? = none,
  life: F64,
}
  claim every method { @serial == old @serial }
  // It has only one way to look larger, and `trade` says when it may.
  claim every method except [trade] { not @radius > old @radius }

// Trades gas with the water around it. `pace` is the share of that water's excess, or of its
// shortfall, that's traded in a second.
pub fn Bubble.trade(edit self, edit ledger: Ledger, pace: F64) {
  // It grows just when the very cell that it's in holds too much, and no other bubble changes.
  claim (ledger.bubbles[@id] > (old ledger).bubbles[@id]) == ((old ledger).excess(@body.cell()) > 0)
  claim every other: BubbleId {
    other == @id or ledger.bubbles[other] == (old ledger).bubbles[other]
  }

  claim ledger.differs_only_at(old ledger, @body.cell(), @body.cell())

  // Nor does it look any larger unless that cell holds too much, even if the pressure has fallen.
  claim if @radius > old @radius { (old ledger).excess(@body.cell()) > 0 }

  // What the lens is told is what the ledger did.
  claim @gain == ledger.bubbles[@id] - (old ledger).bubbles[@id]

  (cell, before) = (@body.cell(), ledger.bubbles[@id])
  excess = ledger.excess(cell)
  wanted = (F64(excess.abs()) * pace * tick).to_int_clamped(least_gas, laws.cell_of_gas)
  ledger.feed(@id, cell, wanted)
  ledger.shrink(@id, cell, wanted)
  @gain = ledger.bubbles[@id] - before
  radius = radius_of(ledger.bubbles[@id], ledger.pressure[cell])
  if excess > 0 or radius < @radius { @radius = radius }
}

pub fn Bubble.skip_trade(edit self) { @gain = 0 }

pub fn Bubble.make_way(edit self, edit ledger: Ledger, glass: Glass, before: Chambers) {
  if not @body.make_way(glass, before) { @burst(edit ledger, @body.cell()) }
}

fn Bubble.burst(edit self, edit ledger: Ledger, into: Cell) {
  if ledger.bubbles[@id] > 0 { @burst_with = ledger.bubbles[@id] }
  ledger.burst(@id, into)
}

fn radius_of(gas: Size, pressure: laws.Pressure) -> F64 {
  (F64(gas) / F64(laws.cell_of_gas) * F64(laws.open_air) / F64(pressure) / pi).sqrt()
}

pub fn Bubble.area(self) -> F64 { pi * @radius * @radius }

// `free` has the bubbles that aren't held in a pit, and `gone` those that it lost in the last step.
// `spare` has the ids that no bubble is using.
pub type Bubbles {
  pub readonly free: List<Bubble> = [],
  pub readonly gone: List<Bubble> = [],
  spare: List<BubbleId>,
  next_serial: Int = 0,
  rng: Rng,
}
  claim every method { @next_serial >= old @next_serial }

pub fn Bubbles.new() -> Bubbles {
  Bubbles { spare: List.filled_by(max_bubbles, id => id), rng: random.new(2) }
}

// An empty bubble, unless there are too many already. It has to be passed to `release` in the end.
pub fn Bubbles.seed(edit self, at: Point) -> Bubble? {
  // No two ever get the same serial.
  claim if result is some(bubble) { old @next_serial <= bubble.serial < @next_serial }

  @next_serial += 1
  Bubble {
    id: try @spare.pop(),
    serial: @next_serial - 1,
    body: Body { at },
    life: 0.15 + @rng.float().powi(2) * 1.6,
  }
}

pub fn Bubbles.release(edit self, bubble: Bubble) { @free.push(bubble) }

pub fn Bubbles.make_way(edit self, edit ledger: Ledger, glass: Glass, before: Chambers) {
  for edit bubble in @free { bubble.make_way(edit ledger, glass, before) }
}

pub fn Bubbles.step(
  edit self,
  edit ledger: Ledger,
  glass: Glass,
  survey: Survey,
  currents: Currents,
) {
  @gone.clear()
  @seed_in_eddies(survey, currents)
  for edit bubble in @free {
    bubble.drift(glass, survey, currents, grid.scatter(edit @rng, 1.0))

    // A larger bubble has more skin for the gas to cross.
    bubble.trade(edit ledger, 0.02 + bubble.radius * 0.17)
    if bubble.life <= 0.0 {
      bubble.burst(edit ledger, air_over(survey, bubble.body.cell()))
    }

    if ledger.bubbles[bubble.id] == 0 {
      @spare.push(bubble.id)
      @gone.push(bubble)
    }
  }

  @free.retain(bubble => ledger.bubbles[bubble.id] > 0)
}

fn air_over(survey: Survey, cell: Cell) -> Cell {
  if survey.is_liquid(cell) { survey.air_beside(cell) else cell } else { cell }
}

// Still water can't start a bubble without a pit, but water that's poured or stirred can.
fn Bubbles.seed_in_eddies(edit self, survey: Survey, currents: Currents) {
  for cell in survey.liquid {
    violence = currents.shear(cell) - 13.0
    @seed_by_chance(cell, violence * 0.007)
  }
}

// So can a sudden fall in pressure. The ledger must still have the pressures from before it.
pub fn Bubbles.seed_on_shock(edit self, ledger: Ledger, survey: Survey, regions: Regions) {
  for cell in survey.liquid {
    // A cell that has just filled had a pocket's pressure, but its water came from below.
    under = if survey.is_liquid(cell + grid.columns) { cell + grid.columns } else { cell }
    before = min(ledger.pressure[cell], ledger.pressure[under])
    fall = F64(before - regions.around(cell).pressure) / F64(laws.open_air)
    @seed_by_chance(cell, (fall - 0.1) * 0.12)
  }
}

// A seed in water with no gas to spare stays empty, and is dropped at the end of the step.
fn Bubbles.seed_by_chance(edit self, cell: Cell, chance: F64) {
  if chance <= 0.0 or @rng.float() >= chance { return }
  at = grid.center_of(cell) + grid.scatter(edit @rng, 0.5)
  if @seed(at) is some(bubble) { @release(bubble) }
}

fn Bubble.drift(edit self, glass: Glass, survey: Survey, currents: Currents, jostle: Point) {
  claim @body.is_on_same_side(old @body, glass)

  depth = survey.depth_at(@body.at)
  rise = min(2.5 + @radius * 24.0, 32.0)
  is_afloat = depth < 0.4
  own_motion = if is_afloat {
    point(jostle.x * 6.0 + F64(@id % 7 - 3), -depth * 14.0)
  } else {
    crowding = 1.0 - survey.room[@body.cell()]
    point(jostle.x * (@radius * 1.5 + crowding * crowding * 90.0), -min(rise, depth * 14.0))
  }

  @body.velocity = @body.velocity.mix(currents.at(@body.at) + own_motion, 0.4)
  is_under_glass = @body.advance(glass, @radius) is some(normal) and normal.y > 0.8
  if is_afloat or is_under_glass { @life -= tick }
  if depth < -1.5 { @life = 0.0 }
}
