// Finds the chambers. A chamber is a space that glass and caps shut off from the sky, such as a
// closed bottle.
import ./caps
import ./glass { Glass, tight }
import ./grid { Cell, cell_count }
import ./inventories { Inventory }

// No cell is higher than the first.
pub type Chamber {
  pub readonly cells: List<Cell>,
  pub readonly inventory: Inventory = Inventory(),
  has_cap: Bool = false,
}

pub fn Chamber.is_tight(self, glass: Glass) -> Bool { not @has_cap or glass.tightness == tight }

const in_sky: i16 = -1
const in_wall: i16 = -2
const unseen: i16 = -3

// `index` has the chamber that each cell is in.
pub type Chambers { pub readonly all: List<Chamber>, index: List<i16> }
  where index.size == cell_count
  // Only a wall comes between a chamber and the sky, or another chamber.
  claim is_walled(@index) and @index[0] < 0
  // Each chamber lists just its own cells, once each.
  claim every cell in 0..cell_count { in_wall <= @index[cell] < @all.size }
  claim every k, chamber in @all { lists(chamber.cells, @index, k) }

spec fn is_walled(index: [i16]) -> Bool {
  every a in 0..index.size {
    every b in 0..index.size {
      if grid.are_adjacent(a, b) and index[a] != in_wall and index[b] != in_wall {
        index[a] == index[b]
      }
    }
  }
}

// Whether the cells that have one number in `index` always have one in `other` too.
spec fn joins_only(index: [i16], other: [i16]) -> Bool {
  require index.size == cell_count and other.size == cell_count

  every a: Cell {
    every b: Cell {
      if index[a] == index[b] and index[a] > in_wall { other[a] == other[b] }
    }
  }
}

spec fn has_walls_of(other: [i16], index: [i16]) -> Bool {
  require index.size == cell_count and other.size == cell_count

  every cell: Cell { (other[cell] == in_wall) == (index[cell] == in_wall) }
}

spec fn lists(cells: [Cell], index: [i16], number: Int) -> Bool {
  index.size == cell_count
    and every cell: Cell { cells.has(cell) == (index[cell] == number) }
    and every j in 0..cells.size {
      every i in 0..j { cells[i] != cells[j] }
    }
}

pub fn Chambers.new(glass: Glass) -> Chambers {
  claim result.fit(glass)

  // No closed space is missed, or lumped with another, since no other division could be finer.
  claim every other: Chambers {
    if other.fit(glass) { joins_only(result.index, other.index) }
  }

  var index =
    List.filled_by(cell_count, cell => if glass.is_solid(cell) { in_wall } else { unseen })
  var all = List<Chamber>()

  // The top left cell is always in the sky.
  if index[0] == unseen { _ = flood(edit index, 0, in_sky) }
  for first in 0..cell_count {
    invariant index.size == cell_count and is_walled(index) and unseen < index[0] < 0
    invariant every cell: Cell { (index[cell] == in_wall) == glass.is_solid(cell) }
    invariant every cell: Cell { unseen <= index[cell] < all.size }
    invariant every other: Chambers {
      if other.fit(glass) { joins_only(index, other.index) }
    }

    if index[first] == unseen {
      all.push(Chamber { cells: flood(edit index, first, i16(all.size)) })
    }
  }

  var chambers = Chambers { all, index }
  for seam in caps.seams(glass) {
    if seam.all(cell => chambers.are_together(cell, seam[0])) { continue }
    for cell in seam {
      if chambers.number_at(cell) is some(k) { chambers.all[k].has_cap = true }
    }
  }

  chambers
}

// Numbers the unseen cells that can be reached from the first, and returns them. A step off one
// side of the grid comes back on the other, but both sides are sky.
fn flood(edit index: [i16], first: Cell, number: i16) -> List<Cell> {
  proved require index.size == cell_count and is_walled(index) and index[first] == unseen
  proved require number > in_wall and every cell: Cell { index[cell] != number }
  claim every other: Chambers {
    if has_walls_of(other.index, old index) {
      every cell in result { other.are_together(cell, first) }
    }
  }

  claim is_walled(index) and lists(result, index, number) and index[first] == number
  claim every cell: Cell {
    index[cell] == (old index)[cell] or ((old index)[cell] == unseen and index[cell] == number)
  }

  var cells: List<Cell> = [first], next = 0
  index[first] = number
  while next < cells.size {
    invariant 0 <= next <= cells.size and lists(cells, index, number) and index[first] == number
    invariant every cell: Cell {
      index[cell] == (old index)[cell] or ((old index)[cell] == unseen and index[cell] == number)
    }

    invariant every done in 0..next {
      every other: Cell {
        if grid.are_adjacent(cells[done], other) { index[other] != unseen }
      }
    }

    cell = cells[next]
    next += 1
    for other in [cell - grid.columns, cell - 1, cell + 1, cell + grid.columns] {
      if other >= 0 and index[other] == unseen {
        index[other] = number
        cells.push(other)
      }
    }
  }

  cells
}

pub fn Chambers.is_wall(self, cell: Cell) -> Bool { @index[cell] == in_wall }

pub spec fn Chambers.fit(self, glass: Glass) -> Bool {
  every cell: Cell { @is_wall(cell) == glass.is_solid(cell) }
}

// The place in `all` of the chamber that a cell is in.
pub fn Chambers.number_at(self, cell: Cell) -> Int? {
  if @index[cell] < 0 { none } else { Int(@index[cell]) }
}

pub fn Chambers.around(self, cell: Cell) -> read Chamber? { @all[try @number_at(cell)] }

// The claims go by this and not by `number_at`, so that they don't share its slips.
pub spec fn Chambers.is_in(self, k: Int, cell: Cell) -> Bool { @index[cell] == k }

// Whether two cells are in the same chamber, or both in the open.
pub fn Chambers.are_together(self, a: Cell, b: Cell) -> Bool { @index[a] == @index[b] }

pub fn Chambers.set_inventory(edit self, k: Int, inventory: Inventory) {
  @all[k].inventory = inventory
}

// Whether it has the same walls and chambers, whatever they hold.
pub spec fn Chambers.is_divided_like(self, other: Chambers) -> Bool {
  @index == other.index and @all.size == other.all.size
}
