// The books of the world: where every unit of gas and water is. Other modules decide what should
// move, but only these methods can move it, so the rules here hold whatever they ask for.
import ./grid { Cell, cell_count }
import ./laws { Celsius, Pressure }

pub const max_bubbles = 4000
pub const max_drops = 3000
pub const place_count = cell_count + max_drops

// The gas that comes with each unit of sparkling water, which is four times its volume.
pub const carbonation = 400

// A splash can pack a cell with more than its fill for a moment, but never with more than this.
pub const most_water = 2 * laws.cell_of_water

// Water is either in a cell or in a flying drop. The drops are numbered after the cells.
pub type Place = Int where 0 <= it < place_count
pub type DropPlace = Int where cell_count <= it < place_count

// A bubble that holds no gas doesn't exist, so to be born is to grow.
pub type BubbleId = Int where 0 <= it < max_bubbles

pub type Ledger {
  pub readonly water: List<Size> = List.filled(place_count, 0),
  pub readonly dissolved: List<Size> = List.filled(place_count, 0),
  pub readonly bubbles: List<Size> = List.filled(max_bubbles, 0),
  pub readonly trapped: List<Size> = List.filled(cell_count, 0),
  pub readonly escaped: Size = 0,
  pub readonly poured: Size = 0,
  pub readonly spilled: Size = 0,
  pub readonly pressure: List<Pressure> = List.filled(cell_count, laws.open_air),
  pub readonly celsius: Celsius = laws.room_temperature,
}
  where water.size == place_count
    and dissolved.size == place_count
    and bubbles.size == max_bubbles
    and trapped.size == cell_count
    and pressure.size == cell_count
  // Dissolved gas, bubbles, trapped gas and escaped gas add up to the charge that was poured in.
  claim @dissolved.sum() + @bubbles.sum() + @trapped.sum() + @escaped == @poured * carbonation
  claim @water.sum() + @spilled == @poured
  claim every place in 0..place_count { @water[place] <= most_water }
  claim every method except [pour] { @poured == old @poured }
  // No gas is left dissolved where there's no water, and none comes back once it has escaped.
  claim every place in 0..place_count { @water[place] > 0 or @dissolved[place] == 0 }
  claim every method { @escaped >= old @escaped }
  claim every method except [spill, vent] { @escaped == old @escaped }
  claim every method except [set_pressure] { @pressure == old @pressure }
  // There's only one way for a bubble to grow, and `feed` says when it may.
  claim every method except [feed] {
    every id in 0..max_bubbles { @bubbles[id] <= (old @bubbles)[id] }
  }

pub fn Ledger.new() -> Ledger { Ledger {} }

pub fn Ledger.charge(self) -> Int { @poured * carbonation }

// How much more gas a cell's water holds than its pressure and temperature allow. It's negative if
// the water could hold more.
pub fn Ledger.excess(self, cell: Cell) -> Int {
  @dissolved[cell] - laws.capacity(@water[cell], @pressure[cell], @celsius)
}

pub fn Ledger.set_pressure(edit self, cell: Cell, pressure: Pressure) { @pressure[cell] = pressure }

pub fn Ledger.set_temperature(edit self, celsius: Celsius) { @celsius = celsius }

// The claims about glass go by which places a method is given, so each says that it touches no
// other.
pub spec fn Ledger.differs_only_at(self, was: Ledger, a: Int, b: Int) -> Bool {
  every place: Place {
    place == a
      or place == b
      or (@water[place] == was.water[place] and @dissolved[place] == was.dissolved[place])
  }
    and every cell: Cell {
      cell == a or cell == b or @trapped[cell] == was.trapped[cell]
    }
}

// ## Water, and the gas that's dissolved in it

// How much more water a place could take.
pub fn Ledger.slack(self, place: Place) -> Int { most_water - @water[place] }

// Adds as much of the wanted water as the place can take.
pub fn Ledger.pour(edit self, place: Place, wanted: Size) {
  claim @differs_only_at(old self, place, place)
  claim @water[place] == min(old @water[place] + wanted, most_water)
  claim @poured - old @poured == @water[place] - old @water[place]

  water = min(wanted, @slack(place))
  @water[place] += water
  @dissolved[place] += water * carbonation
  @poured += water
}

// Moves as much of the wanted water as there is, and as `to` can take, with its share of the gas.
pub fn Ledger.flow(edit self, from: Place, to: Place, wanted: Size) {
  claim @differs_only_at(old self, from, to)
  claim if from != to {
    @water[to] == min(old @water[to] + min(wanted, old @water[from]), most_water)
  }

  water = min(min(wanted, @water[from]), @slack(to))
  if water == 0 { return }
  gas = share(@dissolved[from], water, @water[from])
  @water[from] -= water
  @water[to] += water
  @dissolved[from] -= gas
  @dissolved[to] += gas
}

fn share(gas: Size, part: Size, whole: Size) -> Size {
  require 0 < part <= whole
  claim result <= gas and (part < whole or result == gas)

  gas * part / whole
}

// Each call evens out one part in this many of the difference between two cells' strengths.
const diffusion_parts = 24

// Passes a little gas from the stronger of two cells' water to the weaker, and returns how much
// went from `a` to `b`.
pub fn Ledger.diffuse(edit self, a: Cell, b: Cell) -> Int {
  claim @differs_only_at(old self, a, b)
  claim if a != b {
    @dissolved[a] == old @dissolved[a] - result and @dissolved[b] == old @dissolved[b] + result
  }

  // A cell only gains gas from one whose water is stronger.
  claim if @dissolved[a] > old @dissolved[a] { old @is_stronger(b, a) }
  claim if @dissolved[b] > old @dissolved[b] { old @is_stronger(a, b) }

  if @water[a] == 0 or @water[b] == 0 { return 0 }
  lead = @dissolved[a] - share(@dissolved[a] + @dissolved[b], @water[a], @water[a] + @water[b])
  gas = lead / diffusion_parts
  @dissolved[a] -= gas
  @dissolved[b] += gas
  gas
}

spec fn Ledger.is_stronger(self, a: Cell, b: Cell) -> Bool {
  @dissolved[a] * @water[b] > @dissolved[b] * @water[a]
}

// Water that runs off the table takes its gas with it.
pub fn Ledger.spill(edit self, place: Place) {
  claim @differs_only_at(old self, place, place)
  claim @water[place] == 0 and @escaped == old @escaped + old @dissolved[place]

  @spilled += @water[place]
  @escaped += @dissolved[place]
  @water[place] = 0
  @dissolved[place] = 0
}

// ## Bubbles

// Moves gas from the water in a cell into a bubble.
pub fn Ledger.feed(edit self, id: BubbleId, cell: Cell, wanted: Size) {
  claim @differs_only_at(old self, cell, cell)

  spec allowed = laws.capacity(old @water[cell], old @pressure[cell], old @celsius)
  spec before = old @bubbles[id]

  // The bubble grows just when the water holds more than the pressure and temperature allow. It
  // takes its gas from that water, and never takes any that the water could have kept.
  claim (@bubbles[id] > before) == (wanted > 0 and old @dissolved[cell] > allowed)
  claim @bubbles[id] + @dissolved[cell] == before + old @dissolved[cell]
  claim if @bubbles[id] > before { @dissolved[cell] >= allowed }

  // No bubble grows out of dry air, or because another one was fed.
  claim if old @water[cell] == 0 { @bubbles[id] == before }
  claim every other in 0..max_bubbles { other == id or @bubbles[other] == (old @bubbles)[other] }

  gas = @excess(cell).clamp(0, wanted)
  @dissolved[cell] -= gas
  @bubbles[id] += gas
}

// Moves gas from a bubble back into the water, if that has room for it.
pub fn Ledger.shrink(edit self, id: BubbleId, cell: Cell, wanted: Size) {
  claim @differs_only_at(old self, cell, cell)
  claim if @bubbles[id] < old @bubbles[id] { @excess(cell) <= 0 }

  gas = (-@excess(cell)).clamp(0, min(wanted, @bubbles[id]))
  @bubbles[id] -= gas
  @dissolved[cell] += gas
}

pub fn Ledger.burst(edit self, id: BubbleId, cell: Cell) {
  claim @differs_only_at(old self, cell, cell)
  claim @bubbles[id] == 0 and @trapped[cell] == old @trapped[cell] + old @bubbles[id]

  @trapped[cell] += @bubbles[id]
  @bubbles[id] = 0
}

// ## Gas above the water

// Moves gas across a surface, in whichever direction brings the water nearer to its capacity.
pub fn Ledger.breathe(edit self, cell: Cell, air: Cell, wanted: Size) {
  claim @differs_only_at(old self, cell, air)
  claim @excess(cell).abs() <= (old @excess(cell)).abs()

  gas = @excess(cell).clamp(-min(wanted, @trapped[air]), wanted)
  @dissolved[cell] -= gas
  @trapped[air] += gas
}

pub fn Ledger.waft(edit self, from: Cell, to: Cell, wanted: Size) {
  claim @differs_only_at(old self, from, to)

  gas = min(wanted, @trapped[from])
  @trapped[from] -= gas
  @trapped[to] += gas
}

pub fn Ledger.vent(edit self, cell: Cell) {
  claim @differs_only_at(old self, cell, cell)
  claim @trapped[cell] == 0 and @escaped == old @escaped + old @trapped[cell]

  @escaped += @trapped[cell]
  @trapped[cell] = 0
}
