// Plain air is what was there before any fizz. It adds to a pocket's pressure, but it's no part of
// the charge, so the ledger doesn't count it.
import ./chambers { Chambers }
import ./grid { Cell, cell_count, columns }
import ./laws { Celsius }
import ./ledger { Ledger }
import ./overhangs
import ./regions { Regions }
import ./survey { Survey }

// Each cell's amount is in the ledger's units of gas.
pub type PlainAir { pub readonly amounts: List<F64> = grid.zeros() }

pub fn PlainAir.new() -> PlainAir { PlainAir {} }

// Whatever is sealed when the world begins was sealed in the open air.
pub fn PlainAir.let_in(edit self, survey: Survey, celsius: Celsius) {
  for cell in 0..cell_count {
    if survey.is_air(cell) { @amounts[cell] = laws.air_in(room_at(survey, cell), celsius) }
  }
}

// Any that a new wall covers is lost.
pub fn PlainAir.clear_walls(edit self, walls: Chambers) {
  for cell in 0..cell_count {
    if walls.is_wall(cell) { @amounts[cell] = 0.0 }
  }
}

// A draft carries up to an amount `of_each` kind of gas, or else an amount `in_all`, of which plain
// air only makes up what the drink's own gas can't.
pub type Draft = of_each(Size) | in_all(Size)

// Moves both kinds of gas from one cell to another.
pub fn PlainAir.waft_with_gas(edit self, edit ledger: Ledger, from: Cell, to: Cell, draft: Draft) {
  (gas, wanted) = match draft {
    :of_each(amount) => (amount, amount)
    :in_all(amount) => (amount, max(amount - ledger.trapped[from], 0))
  }

  ledger.waft(from, to, gas)
  air = min(F64(wanted), @amounts[from])
  @amounts[from] -= air
  @amounts[to] += air
}

// The sky always has its fill. Rising water pushes a cell's air into the next, or soaks it up if
// there's none beside it. In a chamber, that air waits for a pocket to open.
pub fn PlainAir.follow_water(
  edit self,
  survey: Survey,
  regions: Regions,
  chambers: Chambers,
  celsius: Celsius,
) {
  for cell in survey.liquid {
    air = replace(edit @amounts[cell], 0.0)
    if air <= 0.0 { continue }

    // Under a slope, the air beside it may be a single cell that it has just cut off.
    if overhangs.way_up(chambers, cell) is some(outlet) and survey.is_air(outlet) {
      @amounts[outlet] += air
    } else if survey.air_beside(cell) is some(other) {
      @amounts[other] += air
    } else if chambers.around(cell) is not none {
      @amounts[cell] = air
    }
  }

  for cell in regions.cells_of(regions.sky()) {
    @amounts[cell] = laws.air_in(room_at(survey, cell), celsius)
  }
}

// Evens it out through a pocket. Returns how much the pocket has, and its room in cells.
pub fn PlainAir.spread(edit self, survey: Survey, pocket: [Cell]) -> (F64, F64) {
  air = pocket.sum(cell => @amounts[cell])
  room = pocket.sum(cell => room_at(survey, cell))
  for cell in pocket { @amounts[cell] = air * room_at(survey, cell) / room }
  (air, room)
}

// This includes the empty part of the liquid below, so that a pocket's room changes smoothly as the
// level passes from one row to the next.
fn room_at(survey: Survey, air: Cell) -> F64 {
  below = air + columns
  1.0
    - survey.fill[air]
    + (if survey.is_liquid(below) { max(1.0 - survey.fill[below], 0.0) } else { 0.0 })
}
