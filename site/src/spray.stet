// Water in flight. Whatever has nothing under it leaves the grid as a drop, and comes back where it
// lands.
import random { Rng }
import ./body { Body }
import ./chambers { Chambers }
import ./currents { Currents }
import ./glass { Glass }
import ./grid { Cell, Point, point, tick }
import ./laws
import ./ledger { DropPlace, Ledger, max_drops }
import ./paths
import ./survey { Survey }

pub data Drop { place: DropPlace, body: Body }

// `spare` has the ledger's places that no drop is using.
pub type Spray { pub readonly drops: List<Drop> = [], spare: List<DropPlace>, rng: Rng }

pub fn Spray.new() -> Spray {
  Spray { spare: List.filled_by(max_drops, k => grid.cell_count + k), rng: random.new(1) }
}

// Pours sparkling water as a few drops, all on the same side of any wall as the spout.
pub fn Spray.pour(edit self, edit ledger: Ledger, glass: Glass, spout: Point, water: Size) {
  claim ledger.poured <= old ledger.poured + water
  claim every k in old @drops.size..@drops.size {
    @drops[k].body.is_on_same_side(Body { at: spout }, glass)
  }

  drops = 3
  if water < drops { return }
  for _ in 0..drops {
    place = @spare.pop() else return
    ledger.pour(place, water / drops)
    var body = Body { at: spout, velocity: point(0.0, 30.0) + grid.scatter(edit @rng, 0.5) }
    _ = body.stride(glass, grid.scatter(edit @rng, 0.7))
    @drops.push(Drop { place, body })
  }
}

// Turns all of a cell's water into a drop. If there are too many drops, the water waits.
pub fn Spray.shed(edit self, edit ledger: Ledger, cell: Cell, velocity: Point) {
  place = @spare.pop() else return
  ledger.flow(cell, place, ledger.water[cell])
  body = Body {
    at: grid.center_of(cell) + grid.scatter(edit @rng, 0.3),
    velocity: velocity + grid.scatter(edit @rng, velocity.length() * 0.06),
  }

  @drops.push(Drop { place, body })
}

pub fn Spray.make_way(edit self, edit ledger: Ledger, glass: Glass, before: Chambers) {
  for edit drop in @drops {
    if not drop.body.make_way(glass, before) { ledger.spill(drop.place) }
  }
}

pub fn Spray.step(
  edit self,
  edit ledger: Ledger,
  edit currents: Currents,
  glass: Glass,
  survey: Survey,
  chambers: Chambers,
) {
  for edit drop in @drops {
    drop.fly(edit ledger, edit currents, glass, survey, chambers)
    if ledger.water[drop.place] == 0 { @spare.push(drop.place) }
  }

  @drops.retain(drop => ledger.water[drop.place] > 0)
}

fn Drop.fly(
  edit self,
  edit ledger: Ledger,
  edit currents: Currents,
  glass: Glass,
  survey: Survey,
  chambers: Chambers,
) {
  claim @body.is_on_same_side(old @body, glass)

  @body.velocity.y += grid.gravity * tick
  var is_resting = false
  if @body.advance(glass, 0.25) is some(normal) {
    @body.velocity *= 0.93
    is_resting = normal.y < -0.5 and @body.velocity.length() < 12.0
  }

  cell = @body.cell()
  if @body.at.y >= grid.table_top - 1.0 {
    ledger.spill(@place)
  } else if survey.is_liquid(cell) {
    // A drop plunges through several cells as it merges, or a stream would pile up where it lands.
    water = min(ledger.water[@place], laws.cell_of_water / 10)
    currents.drag(cell, @body.velocity, F64(water) / F64(laws.cell_of_water))
    @merge(edit ledger, chambers, water)
    @body.velocity *= 0.85
  } else if is_resting {
    @merge(edit ledger, chambers, ledger.water[@place])
  }
}

// If the drop's own cell is packed, its water spreads to the nearest one that isn't.
fn Drop.merge(self, edit ledger: Ledger, chambers: Chambers, water: Size) {
  claim before Ledger.flow(_, _, to, _) {
    chambers.is_wall(@body.cell()) or chambers.are_together(@body.cell(), to)
  }

  cell = paths.nearest(chambers, @body.cell(), other => ledger.slack(other) > 0) else return
  ledger.flow(@place, cell, water)
}
