// What's in each cell at the start of a step.
import ./glass { Glass }
import ./grid { Cell, cell_count }
import ./laws
import ./ledger { Ledger }

// A cell counts as liquid once it's half full, so a cell of air may have a little water too.
pub type Matter = air | liquid | solid

// `fill` is 1.0 for a full cell, and can be more for a moment. `liquid` lists the cells of liquid,
// and `damp` the cells of air that have some water, each from the bottom up.
pub type Survey {
  pub readonly matter: List<Matter> = List.filled(cell_count, Matter.air),
  pub readonly fill: List<F64> = grid.zeros(),
  pub readonly liquid: List<Cell> = [],
  pub readonly damp: List<Cell> = [],
}

pub fn Survey.new() -> Survey { Survey {} }

pub fn Survey.update(edit self, glass: Glass, ledger: Ledger) {
  @liquid.clear()
  @damp.clear()
  for cell in reverse 0..cell_count {
    fill = F64(ledger.water[cell]) / F64(laws.cell_of_water)
    @fill[cell] = fill
    if glass.is_solid(cell) {
      @matter[cell] = :solid
    } else if fill >= 0.5 and not grid.is_edge(cell) {
      @matter[cell] = :liquid
      @liquid.push(cell)
    } else {
      @matter[cell] = :air
      if fill > 0.0 { @damp.push(cell) }
    }
  }
}

pub fn Survey.is_air(self, cell: Cell) -> Bool { @matter[cell] == :air }

pub fn Survey.is_liquid(self, cell: Cell) -> Bool { @matter[cell] == :liquid }

pub fn Survey.is_solid(self, cell: Cell) -> Bool { @matter[cell] == :solid }

// A neighbor that's air, for a cell that isn't on an edge.
pub fn Survey.air_beside(self, cell: Cell) -> Cell? {
  grid.neighbors(cell).first_where(other => @is_air(other))
}
