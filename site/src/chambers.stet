// A chamber is a space that glass and caps shut off from the sky, such as a closed bottle. Pockets
// of air come and go in its foam, so its one pressure is found from all that it holds.
import ./bubbles { Bubble }
import ./caps
import ./contents { Contents }
import ./glass { Glass, tight }
import ./grid { Cell, cell_count }
import ./laws { Pressure }
import ./ledger { Ledger, Place }
import ./spray { Drop }

// No cell is higher than the first. `held` is what its pressure was last found from. It
// `is_squeezed` if it has more free gas than its room holds at that pressure.
pub type Chamber {
  pub readonly cells: List<Cell>,
  pub readonly held: Contents = Contents { water: 0, room: 0, dissolved: 0, free: 0 },
  pub readonly pressure: Pressure = laws.open_air,
  pub readonly is_squeezed: Bool = false,
  has_cap: Bool = false,
}

pub fn Chamber.is_tight(self, glass: Glass) -> Bool { not @has_cap or glass.tightness == tight }

const in_sky: i16 = -1
const in_wall: i16 = -2

// `index` has the chamber that each cell is in.
pub type Chambers { pub readonly all: List<Chamber> = [], index: List<i16> }

pub fn Chambers.new(glass: Glass) -> Chambers {
  var chambers = Chambers {
    index: List.filled_by(cell_count, cell => if glass.is_solid(cell) { in_wall } else { in_sky }),
  }

  var is_unseen = List.filled_by(cell_count, cell => not glass.is_solid(cell))

  // The top left cell is always in the sky.
  _ = flood(edit is_unseen, 0)
  for first in 0..cell_count {
    if not is_unseen[first] { continue }
    cells = flood(edit is_unseen, first)
    for cell in cells { chambers.index[cell] = i16(chambers.all.size) }
    chambers.all.push(Chamber { cells })
  }

  if glass.are_caps_on() {
    for cell in glass.caps.flat_map(cap => caps.cells_under(glass, cap)) {
      if chambers.number_at(cell) is some(k) { chambers.all[k].has_cap = true }
    }
  }

  chambers
}

// A step off one side of the grid comes back on the other, but both sides are sky.
fn flood(edit is_unseen: [Bool], first: Cell) -> List<Cell> {
  var cells: List<Cell> = [first], next = 0
  is_unseen[first] = false
  while next < cells.size {
    cell = cells[next]
    next += 1
    for other in [cell - grid.columns, cell - 1, cell + 1, cell + grid.columns] {
      if other >= 0 and replace(edit is_unseen[other], false) { cells.push(other) }
    }
  }

  cells
}

fn Chambers.number_at(self, cell: Cell) -> Int? {
  if @index[cell] < 0 { none } else { Int(@index[cell]) }
}

pub fn Chambers.around(self, cell: Cell) -> read Chamber? { @all[try @number_at(cell)] }

// Whether two cells are in the same chamber, or both in the open.
pub fn Chambers.are_together(self, a: Cell, b: Cell) -> Bool { @index[a] == @index[b] }

// The nearest cell that will do, of those that can be reached without crossing a wall.
pub fn Chambers.nearest(self, start: Cell, will_do: fn(Cell) -> Bool) -> Cell? {
  if will_do(start) { return start }
  var cells: List<Cell> = [start], seen = Set.of([start]), next = 0
  while next < cells.size {
    cell = cells[next]
    next += 1
    if will_do(cell) { return cell }
    if grid.is_edge(cell) { continue }
    for other in grid.neighbors(cell) {
      if @index[other] != in_wall and not seen.has(other) {
        seen.add(other)
        cells.push(other)
      }
    }
  }

  none
}

// How much more water would fit in the chamber that a cell is in, if it's in one.
pub fn Chambers.room_around(self, cell: Cell, ledger: Ledger, drops: [Drop]) -> Size? {
  k = try @number_at(cell)
  inside = drops.filter(drop => @number_at(drop.body.cell()) == k)
  @all[k].room_beside(@all[k].water(ledger, inside.map(drop => drop.place)))
}

// The ledger must still have the last step's pressures.
pub fn Chambers.find_pressures(
  edit self,
  ledger: Ledger,
  plain_air: [F64],
  bubbles: [Bubble],
  drops: [Drop],
) {
  var loose = List.filled(@all.size, Loose {})
  for bubble in bubbles {
    if @number_at(bubble.body.cell()) is some(k) {
      loose[k].in_bubbles += ledger.bubbles[bubble.id]
    }
  }

  for drop in drops {
    if @number_at(drop.body.cell()) is some(k) { loose[k].drops.push(drop.place) }
  }

  for k, edit chamber in @all {
    before = chamber.cells.sum(cell => ledger.pressure[cell]) / chamber.cells.size
    held = chamber.contents(ledger, plain_air, loose[k])
    (chamber.held, chamber.pressure) = (held, held.pressure(before, ledger.celsius))
    chamber.is_squeezed = laws.pressure_of(held.free, held.room, ledger.celsius) > chamber.pressure
  }
}

// What a chamber holds that the ledger doesn't keep by the cell.
data Loose { in_bubbles: Size = 0, drops: List<Place> = [] }

fn Chamber.water(self, ledger: Ledger, drops: [Place]) -> Size {
  @cells.sum(cell => ledger.water[cell]) + drops.sum(drop => ledger.water[drop])
}

fn Chamber.room_beside(self, water: Size) -> Size {
  max(@cells.size * laws.cell_of_water - water, 0)
}

fn Chamber.contents(self, ledger: Ledger, plain_air: [F64], loose: Loose) -> Contents {
  water = @water(ledger, loose.drops)
  dissolved =
    @cells.sum(cell => ledger.dissolved[cell]) + loose.drops.sum(drop => ledger.dissolved[drop])

  // Water that's poured in under a cap soaks up the air that it displaces, which leaves no more
  // than could have been sealed in at the coldest.
  room = @room_beside(water)
  most_air = laws.gas_in(room, laws.open_air, 0)

  // Its sum wavers in the last bit as it moves about, so cutting that short would change the total.
  air = @cells.sum(cell => plain_air[cell]).round().to_int_clamped(0, most_air)

  free = @cells.sum(cell => ledger.trapped[cell]) + loose.in_bubbles + air
  Contents { water, room, dissolved, free }
}
