// A chamber is a space that glass and caps shut off from the sky, such as a closed bottle. Pockets
// of air come and go in its foam, so its one pressure is found from all that it holds.
import ./bubbles { Bubble }
import ./caps
import ./contents { Contents }
import ./glass { Glass, tight }
import ./grid { Cell, cell_count }
import ./laws { Pressure }
import ./ledger { Ledger, Place }
import ./spray { Drop }

// No cell is higher than the first. `held` is what its pressure was last found from. It
// `is_squeezed` if it has more free gas than its room holds at that pressure.
pub type Chamber {
  pub readonly cells: List<Cell>,
  pub readonly held: Contents = Contents { water: 0, room: 0, dissolved: 0, free: 0 },
  pub readonly pressure: Pressure = laws.open_air,
  pub readonly is_squeezed: Bool = false,
  has_cap: Bool = false,
  sealed_air: Size? = none,
}

pub fn Chamber.is_tight(self, glass: Glass) -> Bool { not @has_cap or glass.tightness == tight }

const in_sky: i16 = -1
const in_wall: i16 = -2
const unseen: i16 = -3

// `index` has the chamber that each cell is in.
pub type Chambers { pub readonly all: List<Chamber>, index: List<i16> }
  where index.size == cell_count
  // Only a wall comes between a chamber and the sky, or another chamber.
  claim is_walled(@index) and @index[0] < 0
  // Each chamber lists just its own cells, once each.
  claim every cell in 0..cell_count { in_wall <= @index[cell] < @all.size }
  claim every k, chamber in @all { lists(chamber.cells, @index, k) }

spec fn is_walled(index: [i16]) -> Bool {
  every a in 0..index.size {
    every b in 0..index.size {
      if grid.are_adjacent(a, b) and index[a] != in_wall and index[b] != in_wall {
        index[a] == index[b]
      }
    }
  }
}

// Whether the cells that have one number in `index` always have one in `other` too.
spec fn joins_only(index: [i16], other: [i16]) -> Bool {
  require index.size == cell_count and other.size == cell_count

  every a: Cell {
    every b: Cell {
      if index[a] == index[b] and index[a] > in_wall { other[a] == other[b] }
    }
  }
}

spec fn has_walls_of(other: [i16], index: [i16]) -> Bool {
  require index.size == cell_count and other.size == cell_count

  every cell: Cell { (other[cell] == in_wall) == (index[cell] == in_wall) }
}

spec fn lists(cells: [Cell], index: [i16], number: Int) -> Bool {
  index.size == cell_count
    and every cell: Cell { cells.has(cell) == (index[cell] == number) }
    and every j in 0..cells.size {
      every i in 0..j { cells[i] != cells[j] }
    }
}

pub fn Chambers.new(glass: Glass) -> Chambers {
  claim result.fit(glass)

  // No closed space is missed, or lumped with another, since no other division could be finer.
  claim every other: Chambers {
    if other.fit(glass) { joins_only(result.index, other.index) }
  }

  var index =
    List.filled_by(cell_count, cell => if glass.is_solid(cell) { in_wall } else { unseen })
  var all = List<Chamber>()

  // The top left cell is always in the sky.
  if index[0] == unseen { _ = flood(edit index, 0, in_sky) }
  for first in 0..cell_count {
    invariant index.size == cell_count and is_walled(index) and unseen < index[0] < 0
    invariant every cell: Cell { (index[cell] == in_wall) == glass.is_solid(cell) }
    invariant every cell: Cell { unseen <= index[cell] < all.size }
    invariant every other: Chambers {
      if other.fit(glass) { joins_only(index, other.index) }
    }

    if index[first] == unseen {
      all.push(Chamber { cells: flood(edit index, first, i16(all.size)) })
    }
  }

  var chambers = Chambers { all, index }
  for seam in caps.seams(glass) {
    if seam.all(cell => chambers.are_together(cell, seam[0])) { continue }
    for cell in seam {
      if chambers.number_at(cell) is some(k) { chambers.all[k].has_cap = true }
    }
  }

  chambers
}

// Numbers the unseen cells that can be reached from the first, and returns them. A step off one
// side of the grid comes back on the other, but both sides are sky.
fn flood(edit index: [i16], first: Cell, number: i16) -> List<Cell> {
  proved require index.size == cell_count and is_walled(index) and index[first] == unseen
  proved require number > in_wall and every cell: Cell { index[cell] != number }
  claim every other: Chambers {
    if has_walls_of(other.index, old index) {
      every cell in result { other.are_together(cell, first) }
    }
  }

  claim is_walled(index) and lists(result, index, number) and index[first] == number
  claim every cell: Cell {
    index[cell] == (old index)[cell] or ((old index)[cell] == unseen and index[cell] == number)
  }

  var cells: List<Cell> = [first], next = 0
  index[first] = number
  while next < cells.size {
    invariant 0 <= next <= cells.size and lists(cells, index, number) and index[first] == number
    invariant every cell: Cell {
      index[cell] == (old index)[cell] or ((old index)[cell] == unseen and index[cell] == number)
    }

    invariant every done in 0..next {
      every other: Cell {
        if grid.are_adjacent(cells[done], other) { index[other] != unseen }
      }
    }

    cell = cells[next]
    next += 1
    for other in [cell - grid.columns, cell - 1, cell + 1, cell + grid.columns] {
      if other >= 0 and index[other] == unseen {
        index[other] = number
        cells.push(other)
      }
    }
  }

  cells
}

pub fn Chambers.is_wall(self, cell: Cell) -> Bool { @index[cell] == in_wall }

pub spec fn Chambers.fit(self, glass: Glass) -> Bool {
  every cell: Cell { @is_wall(cell) == glass.is_solid(cell) }
}

fn Chambers.number_at(self, cell: Cell) -> Int? {
  if @index[cell] < 0 { none } else { Int(@index[cell]) }
}

pub fn Chambers.around(self, cell: Cell) -> read Chamber? { @all[try @number_at(cell)] }

// Whether two cells are in the same chamber, or both in the open.
pub fn Chambers.are_together(self, a: Cell, b: Cell) -> Bool { @index[a] == @index[b] }

// The nearest cell that will do, of those that can be reached without crossing a wall.
pub fn Chambers.nearest(self, start: Cell, will_do: fn(Cell) -> Bool) -> Cell? {
  claim if result is some(cell) and not @is_wall(start) { @are_together(start, cell) }

  if will_do(start) { return start }
  var cells: List<Cell> = [start], seen = Set.of([start]), next = 0
  while next < cells.size {
    invariant @is_wall(start) or every cell in cells { @are_together(start, cell) }

    cell = cells[next]
    next += 1
    if will_do(cell) { return cell }
    if grid.is_edge(cell) { continue }
    for other in grid.neighbors(cell) {
      if @index[other] != in_wall and not seen.has(other) {
        seen.add(other)
        cells.push(other)
      }
    }
  }

  none
}

// ## What each one holds

// How much of something a chamber has in its cells and its drops, from the amount in each place.
pub spec fn Chambers.total(self, k: Int, amounts: [Size], drops: [Drop]) -> Int {
  require 0 <= k < @all.size and amounts.size == ledger.place_count

  @all[k].cells.sum(cell => amounts[cell]) + in_drops(@index, k, amounts, drops)
}

spec fn in_drops(index: [i16], k: Int, amounts: [Size], drops: [Drop]) -> Int {
  require index.size == cell_count and amounts.size == ledger.place_count

  drops.sum(drop => if index[drop.body.cell()] == k { amounts[drop.place] } else { 0 })
}

spec fn in_bubbles(index: [i16], k: Int, ledger: Ledger, bubbles: [Bubble]) -> Int {
  require index.size == cell_count

  bubbles.sum(bubble => if index[bubble.body.cell()] == k { ledger.bubbles[bubble.id] } else { 0 })
}

// Whether it's taken to hold what's in its cells, these amounts besides, and no more plain air than
// its room could have held at 0 °C.
spec fn Chamber.is_counted(self, ledger: Ledger, water: Int, dissolved: Int, free: Int) -> Bool {
  plain_air = @held.free - @cells.sum(cell => ledger.trapped[cell]) - free
  @held.water == @cells.sum(cell => ledger.water[cell]) + water
    and @held.dissolved == @cells.sum(cell => ledger.dissolved[cell]) + dissolved
    and @held.room == max(@cells.size * laws.cell_of_water - @held.water, 0)
    and 0 <= plain_air <= @held.room * 108
}

// Whether each chamber has the pressure that the formula gives for all that's in it.
pub spec fn Chambers.are_right(self, ledger: Ledger, bubbles: [Bubble], drops: [Drop]) -> Bool {
  every k, chamber in @all {
    chamber.is_counted(
      ledger,
      in_drops(@index, k, ledger.water, drops),
      in_drops(@index, k, ledger.dissolved, drops),
      in_bubbles(@index, k, ledger, bubbles),
    ) and chamber.pressure == chamber.held.pressure(chamber.last_pressure(ledger), ledger.celsius)
  }
}

// How much more water would fit in the chamber that a cell is in, if it's in one.
pub fn Chambers.room_around(self, cell: Cell, ledger: Ledger, drops: [Drop]) -> Size? {
  claim (result is none) == (@around(cell) is none)
  claim if result is some(room) and @number_at(cell) is some(k) {
    room == max(@all[k].cells.size * laws.cell_of_water - @total(k, ledger.water, drops), 0)
  }

  k = try @number_at(cell)
  inside = drops.filter(drop => @number_at(drop.body.cell()) == k)
  @all[k].room_beside(@all[k].water(ledger, inside.map(drop => drop.place)))
}

// The ledger must still have the last step's pressures.
pub fn Chambers.find_pressures(
  edit self,
  glass: Glass,
  ledger: Ledger,
  plain_air: [F64],
  bubbles: [Bubble],
  drops: [Drop],
) {
  claim @index == old @index and @all.size == old @all.size
  claim @are_right(ledger, bubbles, drops)

  loose = @sort_loose(ledger, bubbles, drops)
  for k, edit chamber in @all {
    if not chamber.is_tight(glass) { chamber.sealed_air = none }
    chamber.find_pressure(ledger, plain_air, loose[k])
  }
}

fn Chamber.find_pressure(edit self, ledger: Ledger, plain_air: [F64], loose: Loose) {
  claim @cells == old @cells
  claim @is_counted(
    ledger,
    loose.drops.sum(drop => ledger.water[drop]),
    loose.drops.sum(drop => ledger.dissolved[drop]),
    loose.in_bubbles,
  )
  claim @pressure == @held.pressure(@last_pressure(ledger), ledger.celsius)

  // A tight chamber's plain air is only counted once, since a sum of floats wavers as they move.
  air = @sealed_air else @cells.sum(cell => plain_air[cell]).round().to_int_clamped(0)
  @sealed_air = air
  @held = @contents(ledger, air, loose)
  @pressure = @held.pressure(@last_pressure(ledger), ledger.celsius)
  @is_squeezed = laws.pressure_of(@held.free, @held.room, ledger.celsius) > @pressure
}

// Its cells only differ when it has just been closed.
fn Chamber.last_pressure(self, ledger: Ledger) -> Pressure {
  @cells.sum(cell => ledger.pressure[cell]) / @cells.size
}

// What a chamber holds that the ledger doesn't keep by the cell.
data Loose { in_bubbles: Size = 0, drops: List<Place> = [] }

fn Chambers.sort_loose(self, ledger: Ledger, bubbles: [Bubble], drops: [Drop]) -> List<Loose> {
  claim result.size == @all.size
  claim every k, loose in result {
    loose.in_bubbles == in_bubbles(@index, k, ledger, bubbles)
      and loose.drops.sum(drop => ledger.water[drop]) == in_drops(@index, k, ledger.water, drops)
      and loose.drops.sum(drop => ledger.dissolved[drop])
        == in_drops(@index, k, ledger.dissolved, drops)
  }

  var loose = List.filled(@all.size, Loose {})
  for bubble in bubbles {
    if @number_at(bubble.body.cell()) is some(k) {
      loose[k].in_bubbles += ledger.bubbles[bubble.id]
    }
  }

  for drop in drops {
    if @number_at(drop.body.cell()) is some(k) { loose[k].drops.push(drop.place) }
  }

  loose
}

fn Chamber.water(self, ledger: Ledger, drops: [Place]) -> Size {
  @cells.sum(cell => ledger.water[cell]) + drops.sum(drop => ledger.water[drop])
}

fn Chamber.room_beside(self, water: Size) -> Size {
  max(@cells.size * laws.cell_of_water - water, 0)
}

fn Chamber.contents(self, ledger: Ledger, sealed_air: Size, loose: Loose) -> Contents {
  water = @water(ledger, loose.drops)
  dissolved =
    @cells.sum(cell => ledger.dissolved[cell]) + loose.drops.sum(drop => ledger.dissolved[drop])

  // Water that's poured in under a cap soaks up the air that it displaces, which leaves no more
  // than could have been sealed in at the coldest.
  room = @room_beside(water)
  air = min(sealed_air, laws.gas_in(room, laws.open_air, 0))

  free = @cells.sum(cell => ledger.trapped[cell]) + loose.in_bubbles + air
  Contents { water, room, dissolved, free }
}
