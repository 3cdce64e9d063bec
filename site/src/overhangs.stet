// How gas behaves under glass. It doesn't cling, so it slides out from under any that's level or
// slopes up to an outlet. Only a hollow, such as a bell, keeps it.
//
// The grid works against that. It makes steps of a slope, each step catches a pocket, and a pocket
// is a spring that keeps the water churning until it starts bubbles. These parts work together to
// let the water rest, and rest.tests checks that they do:
//
// - A pocket that has a `way_up` is let out by `slide`. Loose gas in the water, and plain air that
//   the water pushes aside, take that same way, so they don't start another.
// - A hollow takes gas from the surface only until it's `brimful`, and `calm` stops it bouncing.
// - Air that meets around a corner is one region, so that the steps aren't each at a pressure of
//   their own. That's `runs_into`, in regions.stet.
// - Water fills a cell under glass gently. That's `surplus_in`, in currents.stet.
import ./chambers { Chambers }
import ./currents { Currents }
import ./grid { Cell, columns, point }
import ./laws
import ./ledger { Ledger }
import ./plain_air { PlainAir }
import ./regions { Region, Regions }
import ./survey { Survey }

// The pockets in the open whose tops are against glass. They hold for the whole of a step.
pub fn find_pockets(survey: Survey, regions: Regions) -> List<Region> {
  regions.all.filter(region => {
    region.kind == :pocket
      and not region.is_in_chamber
      and survey.is_solid(regions.top_of(region) - columns)
  })
}

// ## Under a slope

// The cell that gas rises to from this one. That's the one above, or under glass, the nearest
// outlet that it can slide along to.
pub fn way_up(walls: Chambers, cell: Cell) -> Cell? {
  claim if result is some(outlet) { walls.are_together(cell, outlet) }

  left = outlet_toward(walls, cell, -1) else return outlet_toward(walls, cell, 1)
  right = outlet_toward(walls, cell, 1) else return left
  above = cell - columns
  if above - left <= right - above { left } else { right }
}

// The first open cell in the row above, going one way along a row until a wall stops it.
fn outlet_toward(walls: Chambers, start: Cell, step: Int) -> Cell? {
  proved require step == -1 or step == 1
  claim if result is some(outlet) { walls.are_together(start, outlet) }

  var cell = start
  while not walls.is_wall(cell) {
    invariant if 0 <= cell < grid.cell_count and not walls.is_wall(cell) {
      walls.are_together(start, cell)
    }

    if not walls.is_wall(cell - columns) { return cell - columns }
    cell += step
  }

  none
}

pub fn slide(
  edit ledger: Ledger,
  edit plain_air: PlainAir,
  regions: Regions,
  pockets: [Region],
  walls: Chambers,
) {
  for pocket in pockets {
    top = regions.top_of(pocket)
    outlet = way_up(walls, top) else continue
    plain_air.waft_with_gas(edit ledger, top, outlet, :of_each(laws.cell_of_gas))
  }
}

// ## In a hollow

// The cells of those pockets that are about to spill over. Only bubbles may make them, or smooth
// glass would burp until its drink was flat.
pub fn brimful(regions: Regions, pockets: [Region], walls: Chambers) -> Set<Cell> {
  var found = Set<Cell>()
  for pocket in pockets {
    cells = regions.cells_of(pocket)
    if cells.any(cell => is_at_brim(walls, cell)) {
      for cell in cells { found.add(cell) }
    }
  }

  found
}

// Whether gas that was one cell lower could pass under the glass beside this one, and rise again.
fn is_at_brim(walls: Chambers, cell: Cell) -> Bool {
  below = cell + columns
  not walls.is_wall(below) and [-1, 1].any(step => {
    walls.is_wall(cell + step) and outlet_toward(walls, below + step, step) is not none
  })
}

// In each tick, the water under a pocket loses this much of its speed.
const pocket_friction = 0.2

// Each cell that fills or empties would set a pocket bouncing again.
pub fn calm(edit currents: Currents, survey: Survey, regions: Regions, pockets: [Region]) {
  for pocket in pockets {
    for air in regions.cells_of(pocket) {
      below = air + columns
      if survey.is_liquid(below) { currents.drag(below, point(0.0, 0.0), pocket_friction) }
    }
  }
}
