// Divides the world into connected regions of air and of liquid, and finds the pressure in each.
import ./chambers { Chambers }
import ./grid { Cell, cell_count, columns }
import ./laws { Pressure, open_air }
import ./ledger { Ledger }
import ./plain_air { PlainAir }
import ./survey { Survey }

// A pocket is air that has no way out to the sky, and a drink is a body of liquid.
pub type Kind = sky | pocket | drink

// Its cells are those from `start` to `end` in the list that Regions keeps, and none is higher than
// the first. `local_pressure` goes only by the air that's in it or on it, and is what moves the
// water. `pressure` is what the bubbles and the meter go by. It leaves out a drink's bells, and in
// a chamber it's the chamber's.
pub type Region {
  pub readonly kind: Kind,
  start: Int,
  end: Int,
  pub readonly is_in_chamber: Bool = false,
  local_pressure: Pressure = open_air,
  pub readonly pressure: Pressure = open_air,
}

pub fn Region.size(self) -> Int { @end - @start }

const nowhere: i16 = -1

// `index` has the region that each cell is in.
pub type Regions {
  pub readonly all: List<Region> = [],
  cells: List<Cell> = [],
  index: List<i16> = List.filled(cell_count, nowhere),
} where index.size == cell_count
  claim every cell: Cell { nowhere <= @index[cell] < @all.size }
  claim every region in @all { 0 <= region.start < region.end <= @cells.size }

pub fn Regions.new() -> Regions { Regions {} }

pub fn Regions.cells_of(self, region: Region) -> [Cell] { @cells[region.start..region.end] }

pub fn Regions.top_of(self, region: Region) -> Cell { @cells[region.start] }

pub fn Regions.sky(self) -> read Region { @around(0) }

// Only a solid cell is in no region.
pub fn Regions.has(self, cell: Cell) -> Bool { @index[cell] != nowhere }

// The cell mustn't be solid.
pub fn Regions.around(self, cell: Cell) -> read Region { @all[@index[cell]] }

pub fn Regions.update(
  edit self,
  edit plain_air: PlainAir,
  survey: Survey,
  ledger: Ledger,
  chambers: Chambers,
) {
  proved require survey.agrees_with(chambers)
  claim @keep_within(chambers)
  claim every cell: Cell {
    if chambers.around(cell) is some(chamber) {
      @has(cell) and @around(cell).pressure == chamber.pressure
    }
  }

  @divide(survey, chambers)
  plain_air.follow_water(survey, self, chambers, ledger.celsius)
  for k in 0..@all.size {
    if @all[k].kind == :pocket {
      @all[k].local_pressure = @pocket_pressure(edit plain_air, survey, ledger, @all[k])
    }
  }

  for k in 0..@all.size {
    if @all[k].kind == :drink { @all[k].local_pressure = @drink_pressure(survey, @all[k]) }
  }

  for k in 0..@all.size {
    chamber = chambers.around(@cells[@all[k].start])
    @all[k].is_in_chamber = chamber is not none
    @all[k].pressure = chamber?.pressure else @open_pressure(survey, @all[k])
  }
}

// Whether each region is all in one chamber, or all in the open.
pub spec fn Regions.keep_within(self, chambers: Chambers) -> Bool {
  (every region in @all {
    every at in region.start..region.end { chambers.are_together(@cells[at], @cells[region.start]) }
  })
    and every cell: Cell {
      if @has(cell) { chambers.are_together(cell, @cells[@around(cell).start]) }
    }
}

fn Regions.divide(edit self, survey: Survey, chambers: Chambers) {
  proved require survey.agrees_with(chambers)
  claim @keep_within(chambers)
  claim every cell: Cell { survey.is_solid(cell) or @has(cell) }

  @all.clear()
  @cells.clear()
  @index.fill(nowhere)
  for cell in 0..cell_count {
    if @index[cell] == nowhere and not survey.is_solid(cell) {
      @flood(survey, cell, proof_only(chambers))
    }
  }
}

// Adds the region around a cell. The top left cell is always in the sky. A step off one side of the
// grid comes back on the other, which does no harm, since both sides are sky.
fn Regions.flood(edit self, survey: Survey, first: Cell, chambers: ProofOnly<Chambers>) {
  proved require survey.agrees_with(chambers)
    and @keep_within(chambers)
    and not survey.is_solid(first)
  claim @keep_within(chambers) and @has(first)
  claim every cell: Cell {
    if old @has(cell) { @has(cell) }
  }

  (start, matter, number) = (@cells.size, survey.matter[first], i16(@all.size))
  @index[first] = number
  @cells.push(first)
  var next = start
  while next < @cells.size {
    invariant @index[first] == number
    invariant every at in start..@cells.size { chambers.are_together(@cells[at], first) }
    invariant every cell: Cell {
      @index[cell] == (old @index)[cell]
        or (@index[cell] == number and chambers.are_together(cell, first))
    }

    cell = @cells[next]
    next += 1
    for step in steps_from(survey, cell) {
      other = cell + step
      if other >= 0 and @index[other] == nowhere and runs_into(survey, cell, other) {
        @index[other] = number
        @cells.push(other)
      }
    }
  }

  kind: Kind = if matter == :liquid { :drink } else if first == 0 { :sky } else { :pocket }
  @all.push(Region { kind, start, end: @cells.size })
}

const sides: List<Int> = [-columns, -1, 1, columns]
const sides_and_corners = sides + [-columns - 1, -columns + 1, columns - 1, columns + 1]

// A region spreads across the sides of its cells, and air that's against liquid across corners too.
fn steps_from(survey: Survey, cell: Cell) -> [Int] {
  if not survey.is_air(cell) or grid.is_edge(cell) { return sides }
  is_against_liquid =
    survey.is_liquid(cell - 1) or survey.is_liquid(cell + 1) or survey.is_liquid(cell + columns)
  if is_against_liquid { sides_and_corners } else { sides }
}

// A corner is only crossed through the top of a cell of liquid. If the air over that cell and the
// air beside it could have two pressures, the difference would pump the water for ever.
fn runs_into(survey: Survey, cell: Cell, other: Cell) -> Bool {
  is_side = (other - cell).abs() is 1 | grid.columns
  survey.matter[other] == survey.matter[cell]
    and (is_side or survey.is_liquid(min(cell, other) + columns))
}

fn Regions.pocket_pressure(
  self,
  edit plain_air: PlainAir,
  survey: Survey,
  ledger: Ledger,
  pocket: Region,
) -> Pressure {
  cells = @cells_of(pocket)
  (air, room) = plain_air.spread(survey, cells)
  gas = cells.sum(cell => ledger.trapped[cell]) + air.to_int_clamped(0)
  laws.pressure_of(gas, (room * F64(laws.cell_of_water)).to_int_clamped(0), ledger.celsius)
}

// Air that has fewer cells than this counts for less in a drink's pressure.
const large_pocket = 100

// The average pressure of the air that's just above any of these cells.
fn Regions.pressure_over(self, survey: Survey, cells: [Cell]) -> Pressure? {
  var total = 0, surface = 0
  for cell in cells {
    if survey.is_air(cell - columns) {
      air = @around(cell - columns)
      total += air.local_pressure * min(air.size(), large_pocket)
      surface += min(air.size(), large_pocket)
    }
  }

  if surface > 0 { total / surface } else { none }
}

// Outside a chamber, a drink is under the average pressure on its surface, leaving out any bell.
// That's a pocket which the drink hides from above, so its gas is only holding up the water over
// it. A drink's own weight is too small to count, as it is in a real glass.
fn Regions.open_pressure(self, survey: Survey, region: Region) -> Pressure {
  if region.kind != :drink { return region.local_pressure }
  cells = @cells_of(region)
  var tops = List<Cell?>.filled(columns, none)
  for cell in cells {
    tops[cell % columns] = min(cell, tops[cell % columns] else cell)
  }

  in_view = Set.of(tops.filter_map(top => top.map(cell => @index[cell - columns])))
  surface =
    cells.filter(cell => survey.is_air(cell - columns) and in_view.has(@index[cell - columns]))
  @pressure_over(survey, surface) else region.local_pressure
}

// The average pressure on all of a drink's surface, even under a bell.
fn Regions.drink_pressure(self, survey: Survey, drink: Region) -> Pressure {
  if @pressure_over(survey, @cells_of(drink)) is some(pressure) { return pressure }
  for cell in @cells_of(drink) {
    if survey.air_beside(cell) is some(air) { return @around(air).local_pressure }
  }

  // With no air beside it, the drink fills a chamber, and nothing pushes on it.
  open_air
}

// How much harder the air in one cell presses than the drink beside it, in atmospheres. A pocket of
// a few cells is too stiff a spring for the length of a tick, so its push is weakened. A chamber's
// pressure makes it stiffer still, and keeps it there to bounce.
pub fn Regions.push_on(self, cell: Cell, air: Cell) -> F64 {
  difference = F64(@around(air).local_pressure - @around(cell).local_pressure) / F64(open_air)
  size = F64(@around(air).size())
  bars = if @around(air).is_in_chamber { F64(@around(air).pressure) / F64(open_air) } else { 1.0 }
  difference * size / (size + 8.0 * bars * bars)
}
