// Everything on the table, and the order in which it moves.
import ./air
import ./bubbles { Bubble, Bubbles }
import ./currents { Currents }
import ./froth
import ./glass { Glass }
import ./grid { Point }
import ./ledger { Ledger }
import ./regions { Regions }
import ./scratches { Scratches }
import ./spray { Spray }
import ./survey { Survey }
import ./water

// `cleared` is the last revision of the glass that the water has made way for.
pub data World {
  ledger: Ledger = Ledger(),
  glass: Glass = Glass(),
  survey: Survey = Survey(),
  regions: Regions = Regions(),
  currents: Currents = Currents(),
  spray: Spray = Spray(),
  scratches: Scratches = Scratches(),
  bubbles: Bubbles = Bubbles(),
  froth: List<F64> = grid.zeros(),
  cleared: Int = 0,
  time: F64 = 0.0,
}

pub fn World.step(edit self) {
  @time += grid.tick
  if replace(edit @cleared, @glass.revision) != @glass.revision {
    water.make_way(edit @ledger, @glass)
  }

  @survey.update(@glass, @ledger, @froth)
  air.surface(edit @ledger, @survey)
  @regions.update(@survey, @ledger)
  air.step(edit @ledger, @survey, @regions)

  @scratches.step(edit @ledger, edit @bubbles, @survey)
  @bubbles.step(edit @ledger, @glass, @survey, @currents)
  froth.measure(edit @froth, @survey, @bubbles.free)

  @spray.step(edit @ledger, edit @currents, @glass, @survey)
  @currents.buoy(@survey, @froth)
  @currents.step(@survey, @regions)
  water.step(edit @ledger, edit @spray, @survey, @currents)
}

pub fn World.all_bubbles(self) -> List<Bubble> {
  @scratches.all.filter_map(scratch => scratch.pit.bubble) + @bubbles.free
}

pub fn World.erase(edit self, at: Point, radius: F64) {
  @glass.erase(at, radius)

  // This reaches farther, so that a wall doesn't leave its scratches hanging in the air.
  @scratches.polish(edit @bubbles, at, radius + 1.5)
}
