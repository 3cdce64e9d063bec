// What's in each cell at the start of a step.
import ./chambers { Chambers }
import ./grid { Cell, Point, cell_count, columns }
import ./laws
import ./ledger { Ledger }

// A cell counts as liquid once it's half full, so a cell of air may have a little water too.
pub type Matter = air | liquid | solid

// `room` is the share of a cell that its bubbles leave for water. `fill` is 1.0 when that room is
// full, and can be more for a moment. `liquid` lists the cells of liquid, and `damp` the cells of
// air that have some water, each from the last to the first.
pub type Survey {
  pub readonly matter: List<Matter> = List.filled(cell_count, Matter.air),
  pub readonly room: List<F64> = grid.zeros(),
  pub readonly fill: List<F64> = grid.zeros(),
  pub readonly liquid: List<Cell> = [],
  pub readonly damp: List<Cell> = [],
} where matter.size == cell_count
  claim every cell in @liquid { @matter[cell] == :liquid and not grid.is_edge(cell) }
  claim every cell in @damp { @matter[cell] == :air }

pub fn Survey.new() -> Survey { Survey {} }

pub fn Survey.update(edit self, chambers: Chambers, ledger: Ledger, froth: [F64]) {
  claim @agrees_with(chambers)

  @liquid.clear()
  @damp.clear()
  for cell in reverse 0..cell_count {
    invariant every done in @liquid {
      done >= cell and @matter[done] == :liquid and not grid.is_edge(done)
    }

    invariant every done in @damp { done >= cell and @matter[done] == :air }

    @room[cell] = 1.0 / (1.0 + froth[cell])
    fill = F64(ledger.water[cell]) / (F64(laws.cell_of_water) * @room[cell])
    @fill[cell] = fill
    if chambers.is_wall(cell) {
      @matter[cell] = :solid
    } else if fill >= 0.5 and not grid.is_edge(cell) {
      @matter[cell] = :liquid
      @liquid.push(cell)
    } else {
      @matter[cell] = :air
      if fill > 0.0 { @damp.push(cell) }
    }
  }
}

pub spec fn Survey.agrees_with(self, chambers: Chambers) -> Bool {
  every cell: Cell { @is_solid(cell) == chambers.is_wall(cell) }
}

pub fn Survey.is_air(self, cell: Cell) -> Bool { @matter[cell] == :air }

pub fn Survey.is_liquid(self, cell: Cell) -> Bool { @matter[cell] == :liquid }

pub fn Survey.is_solid(self, cell: Cell) -> Bool { @matter[cell] == :solid }

// A neighbor that's air, for a cell that isn't on an edge.
pub fn Survey.air_beside(self, cell: Cell) -> Cell? {
  grid.neighbors(cell).first_where(other => @is_air(other))
}

// A surface is only looked for this many cells away.
const sight = 3

// How far a point is below the surface, or above it if this is negative, up to about `sight`.
pub fn Survey.depth_at(self, at: Point) -> F64 {
  var cell = grid.cell_at(at)
  is_under = @is_liquid(cell)
  for _ in 0..=sight {
    if @is_solid(cell) { break }
    if @is_liquid(cell) and @is_air(cell - columns) {
      return at.y - (grid.center_of(cell).y + 0.5 - @fill[cell] - @fill[cell - columns])
    }

    cell = if is_under { cell - columns } else { cell + columns }
  }

  F64(if is_under { sight } else { -sight })
}
