// Adds up what each chamber holds. Pockets of air come and go in its foam, so its one pressure is
// found from all of that.
import ./bubbles { Bubble }
import ./chambers { Chamber, Chambers }
import ./contents { Contents }
import ./glass { Glass }
import ./grid { Cell }
import ./laws { Pressure }
import ./ledger { Ledger, Place }
import ./spray { Drop }

// `held` is what a chamber's pressure was last found from. It `is_squeezed` if it has more free gas
// than its room holds at that pressure.
pub type Inventory {
  pub readonly held: Contents = Contents { water: 0, room: 0, dissolved: 0, free: 0 },
  pub readonly pressure: Pressure = laws.open_air,
  pub readonly is_squeezed: Bool = false,
  sealed_air: Size? = none,
}

pub fn Inventory.new() -> Inventory { Inventory {} }

// Takes each chamber's inventory afresh. The ledger must still have the last step's pressures.
pub fn update(
  edit chambers: Chambers,
  glass: Glass,
  ledger: Ledger,
  plain_air: [F64],
  bubbles: [Bubble],
  drops: [Drop],
) {
  claim chambers.is_divided_like(old chambers)
  claim are_right(chambers, ledger, bubbles, drops)

  loose = sort_loose(chambers, ledger, bubbles, drops)
  for k in 0..chambers.all.size {
    air = plain_air_in(chambers.all[k], glass, plain_air)
    inventory = Inventory.of(chambers.all[k].cells, ledger, air, loose[k])
    chambers.set_inventory(k, inventory)
  }
}

// A tight chamber's plain air is only counted once, since a sum of floats wavers as they move.
fn plain_air_in(chamber: Chamber, glass: Glass, plain_air: [F64]) -> Size {
  if chamber.is_tight(glass) and chamber.inventory.sealed_air is some(air) { return air }
  chamber.cells.sum(cell => plain_air[cell]).round().to_int_clamped(0)
}

fn Inventory.of(cells: [Cell], ledger: Ledger, sealed_air: Size, loose: Loose) -> Inventory {
  claim is_counted(
    result.held,
    cells,
    ledger,
    loose.drops.sum(drop => ledger.water[drop]),
    loose.drops.sum(drop => ledger.dissolved[drop]),
    loose.in_bubbles,
  )
  claim result.pressure == result.held.pressure(last_pressure(cells, ledger), ledger.celsius)

  held = contents_of(cells, ledger, sealed_air, loose)
  pressure = held.pressure(last_pressure(cells, ledger), ledger.celsius)
  is_squeezed = laws.pressure_of(held.free, held.room, ledger.celsius) > pressure
  Inventory { held, pressure, is_squeezed, sealed_air }
}

// A chamber's cells only differ when it has just been closed.
fn last_pressure(cells: [Cell], ledger: Ledger) -> Pressure {
  cells.sum(cell => ledger.pressure[cell]) / cells.size
}

fn contents_of(cells: [Cell], ledger: Ledger, sealed_air: Size, loose: Loose) -> Contents {
  water = water_in(cells, ledger, loose.drops)
  dissolved =
    cells.sum(cell => ledger.dissolved[cell]) + loose.drops.sum(drop => ledger.dissolved[drop])

  // Water that's poured in under a cap soaks up the air that it displaces, which leaves no more
  // than could have been sealed in at the coldest.
  room = room_in(cells, water)
  air = min(sealed_air, laws.gas_in(room, laws.open_air, 0))

  free = cells.sum(cell => ledger.trapped[cell]) + loose.in_bubbles + air
  Contents { water, room, dissolved, free }
}

fn water_in(cells: [Cell], ledger: Ledger, drops: [Place]) -> Size {
  cells.sum(cell => ledger.water[cell]) + drops.sum(drop => ledger.water[drop])
}

fn room_in(cells: [Cell], water: Size) -> Size { max(cells.size * laws.cell_of_water - water, 0) }

// What a chamber holds that the ledger doesn't keep by the cell.
data Loose { in_bubbles: Size = 0, drops: List<Place> = [] }

fn sort_loose(chambers: Chambers, ledger: Ledger, bubbles: [Bubble], drops: [Drop]) -> List<Loose> {
  claim result.size == chambers.all.size
  claim every k, loose in result {
    loose.in_bubbles == in_bubbles(chambers, k, ledger, bubbles)
      and loose.drops.sum(drop => ledger.water[drop]) == in_drops(chambers, k, ledger.water, drops)
      and loose.drops.sum(drop => ledger.dissolved[drop])
        == in_drops(chambers, k, ledger.dissolved, drops)
  }

  var loose = List.filled(chambers.all.size, Loose {})
  for bubble in bubbles {
    if chambers.number_at(bubble.body.cell()) is some(k) {
      loose[k].in_bubbles += ledger.bubbles[bubble.id]
    }
  }

  for drop in drops {
    if chambers.number_at(drop.body.cell()) is some(k) { loose[k].drops.push(drop.place) }
  }

  loose
}

// How much more water would fit in the chamber that a cell is in, if it's in one.
pub fn room_around(chambers: Chambers, cell: Cell, ledger: Ledger, drops: [Drop]) -> Size? {
  claim (result is none) == (chambers.around(cell) is none)
  claim if result is some(room) and chambers.number_at(cell) is some(k) {
    room == max(
      chambers.all[k].cells.size * laws.cell_of_water - total(chambers, k, ledger.water, drops),
      0,
    )
  }

  k = try chambers.number_at(cell)
  cells = chambers.all[k].cells
  inside = drops.filter(drop => chambers.number_at(drop.body.cell()) == k)
  room_in(cells, water_in(cells, ledger, inside.map(drop => drop.place)))
}

// ## What the claims hold that to

// Whether each chamber has the pressure that the formula gives for all that's in it.
spec fn are_right(chambers: Chambers, ledger: Ledger, bubbles: [Bubble], drops: [Drop]) -> Bool {
  every k, chamber in chambers.all {
    (held, cells) = (chamber.inventory.held, chamber.cells)
    is_counted(
      held,
      cells,
      ledger,
      in_drops(chambers, k, ledger.water, drops),
      in_drops(chambers, k, ledger.dissolved, drops),
      in_bubbles(chambers, k, ledger, bubbles),
    ) and chamber.inventory.pressure == held.pressure(last_pressure(cells, ledger), ledger.celsius)
  }
}

// The plain air in each unit of room at 0 °C, rounded up. A cell of room holds a cell of gas at
// room temperature, and more as it cools, in proportion to the temperatures in kelvins.
const densest_air =
  (laws.cell_of_gas * (273 + laws.room_temperature)).ceil_div(laws.cell_of_water * 273)

expect densest_air == 108

// Whether a chamber is taken to hold what's in its cells, these amounts besides, and no more plain
// air than its room could have held at 0 °C.
spec fn is_counted(
  held: Contents,
  cells: [Cell],
  ledger: Ledger,
  water: Int,
  dissolved: Int,
  free: Int,
) -> Bool {
  plain_air = held.free - cells.sum(cell => ledger.trapped[cell]) - free
  held.water == cells.sum(cell => ledger.water[cell]) + water
    and held.dissolved == cells.sum(cell => ledger.dissolved[cell]) + dissolved
    and held.room == max(cells.size * laws.cell_of_water - held.water, 0)
    and 0 <= plain_air <= held.room * densest_air
}

// How much of something a chamber has in its cells and its drops, from the amount in each place.
spec fn total(chambers: Chambers, k: Int, amounts: [Size], drops: [Drop]) -> Int {
  require 0 <= k < chambers.all.size and amounts.size == ledger.place_count

  chambers.all[k].cells.sum(cell => amounts[cell]) + in_drops(chambers, k, amounts, drops)
}

spec fn in_drops(chambers: Chambers, k: Int, amounts: [Size], drops: [Drop]) -> Int {
  require amounts.size == ledger.place_count

  drops.sum(drop => if chambers.is_in(k, drop.body.cell()) { amounts[drop.place] } else { 0 })
}

spec fn in_bubbles(chambers: Chambers, k: Int, ledger: Ledger, bubbles: [Bubble]) -> Int {
  bubbles.sum(bubble => if chambers.is_in(k, bubble.body.cell()) {
    ledger.bubbles[bubble.id]
  } else {
    0
  })
}
