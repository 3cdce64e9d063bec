// The arrows in the close-up, each of which is gas that really moved in the last step.
import ./bubbles { Bubble }
import ./grid { Point, point }
import ./lens
import ./world { World }

// `toward` is a unit long.
pub data Mark { at: Point, toward: Point, gas: Int } where gas > 0

// A negative amount of gas goes the other way.
fn mark(at: Point, toward: Point, gas: Int) -> Mark? {
  if gas == 0 {
    none
  } else {
    Mark { at, toward: if gas > 0 { toward } else { -toward }, gas: gas.abs() }
  }
}

// One on each side that two cells share, if gas crossed it and no wall has been drawn there since.
pub fn between_cells(world: World, center: Point) -> List<Mark> {
  var marks = List<Mark>()
  for cell in grid.cells_near(center, lens.radius + 1.0) {
    sides = [
      (point(-1.0, 0.0), world.diffusion.left[cell]),
      (point(0.0, -1.0), world.diffusion.up[cell]),
    ]
    for (outward, gas) in sides {
      middle = grid.center_of(cell)
      if world.glass.is_solid(cell) or world.glass.is_solid(grid.cell_at(middle + outward)) {
        continue
      }

      marks.push(mark(middle + outward * 0.5, outward, gas) else continue)
    }
  }

  marks
}

// They stand this far off a bubble's skin.
const standoff = 0.2

// One on the left and one on the right, where they're clear of the others in a string.
pub fn beside(bubble: Bubble) -> List<Mark> {
  [point(-1.0, 0.0), point(1.0, 0.0)].filter_map(
    side => mark(bubble.body.at + side * (bubble.radius + standoff), -side, bubble.gain)
  )
}
