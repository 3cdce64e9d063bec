// How crowded each cell is with bubbles. Frothy water takes up more room, and is lighter.
import ./bubbles { Bubble }
import ./grid
import ./survey { Survey }

// The share of the froth that's replaced in a tick. Bubbles cross a cell in a few ticks, and the
// water would shudder if it felt each one come and go.
const renewal = 0.08

const thinnest = 1e-6
const thickest = 2.0

// Brings `froth` up to date. It has the area of the bubbles in each cell, for each cell of water.
pub fn measure(edit froth: List<F64>, survey: Survey, bubbles: [Bubble]) {
  var next = grid.zeros()
  for bubble in bubbles {
    if survey.is_liquid(bubble.body.cell()) { next[bubble.body.cell()] += bubble.area() }
  }

  for cell in survey.liquid {
    around =
      grid.neighbors(cell).sum(other => froth[if survey.is_liquid(other) { other } else { cell }])
    blended = grid.mix((froth[cell] + around) / 5.0, next[cell], renewal)
    next[cell] = if blended < thinnest { 0.0 } else { min(blended, thickest) }
  }

  froth = next
}
