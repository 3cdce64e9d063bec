// Divides the world into connected regions of air and of liquid.
import ./chambers { Chambers }
import ./grid { Cell, cell_count, columns }
import ./laws { Pressure, open_air }
import ./survey { Survey }

// A pocket is air that has no way out to the sky, and a drink is a body of liquid.
pub type Kind = sky | pocket | drink

// Its cells are those from `start` to `end` in the list that Regions keeps, and none is higher than
// the first. Its `driving_pressure` moves the water, and its `pressure` is what the bubbles and the
// meter go by. pressures.stet finds them both.
pub type Region {
  pub readonly kind: Kind,
  start: Int,
  end: Int,
  pub readonly is_in_chamber: Bool,
  pub readonly driving_pressure: Pressure = open_air,
  pub readonly pressure: Pressure = open_air,
}

pub fn Region.size(self) -> Int { @end - @start }

const nowhere: i16 = -1

// `index` has the region that each cell is in.
pub type Regions {
  pub readonly all: List<Region> = [],
  cells: List<Cell> = [],
  index: List<i16> = List.filled(cell_count, nowhere),
} where index.size == cell_count
  claim every cell: Cell { nowhere <= @index[cell] < @all.size }
  claim every region in @all { 0 <= region.start < region.end <= @cells.size }

pub fn Regions.new() -> Regions { Regions {} }

pub fn Regions.cells_of(self, region: Region) -> [Cell] { @cells[region.start..region.end] }

pub fn Regions.top_of(self, region: Region) -> Cell { @cells[region.start] }

pub fn Regions.sky(self) -> read Region { @around(0) }

// Only a solid cell is in no region.
pub fn Regions.has(self, cell: Cell) -> Bool { @index[cell] != nowhere }

// The place in `all` of a cell's region, which is negative if the cell is solid.
pub fn Regions.number_at(self, cell: Cell) -> i16 { @index[cell] }

// The cell mustn't be solid.
pub fn Regions.around(self, cell: Cell) -> read Region { @all[@index[cell]] }

pub fn Regions.set_driving_pressure(edit self, k: Int, pressure: Pressure) {
  @all[k].driving_pressure = pressure
}

pub fn Regions.set_pressure(edit self, k: Int, pressure: Pressure) { @all[k].pressure = pressure }

// Whether each region is all in one chamber, or all in the open.
pub spec fn Regions.keep_within(self, chambers: Chambers) -> Bool {
  (every region in @all {
    every at in region.start..region.end { chambers.are_together(@cells[at], @cells[region.start]) }
  })
    and every cell: Cell {
      if @has(cell) { chambers.are_together(cell, @cells[@around(cell).start]) }
    }
}

pub fn Regions.divide(edit self, survey: Survey, chambers: Chambers) {
  proved require survey.agrees_with(chambers)
  claim @keep_within(chambers)
  claim every cell: Cell { survey.is_solid(cell) or @has(cell) }

  @all.clear()
  @cells.clear()
  @index.fill(nowhere)
  for cell in 0..cell_count {
    if @index[cell] == nowhere and not survey.is_solid(cell) { @flood(survey, cell, chambers) }
  }
}

// Adds the region around a cell. The top left cell is always in the sky. A step off one side of the
// grid comes back on the other, which does no harm, since both sides are sky.
fn Regions.flood(edit self, survey: Survey, first: Cell, chambers: Chambers) {
  proved require survey.agrees_with(chambers)
    and @keep_within(chambers)
    and not survey.is_solid(first)
  claim @keep_within(chambers) and @has(first)
  claim every cell: Cell {
    if old @has(cell) { @has(cell) }
  }

  (start, matter, number) = (@cells.size, survey.matter[first], i16(@all.size))
  @index[first] = number
  @cells.push(first)
  var next = start
  while next < @cells.size {
    invariant @index[first] == number
    invariant every at in start..@cells.size { chambers.are_together(@cells[at], first) }
    invariant every cell: Cell {
      @index[cell] == (old @index)[cell]
        or (@index[cell] == number and chambers.are_together(cell, first))
    }

    cell = @cells[next]
    next += 1
    for step in steps_from(survey, cell) {
      other = cell + step
      if other >= 0 and @index[other] == nowhere and runs_into(survey, cell, other) {
        @index[other] = number
        @cells.push(other)
      }
    }
  }

  kind: Kind = if matter == :liquid { :drink } else if first == 0 { :sky } else { :pocket }
  is_in_chamber = chambers.around(first) is not none
  @all.push(Region { kind, start, end: @cells.size, is_in_chamber })
}

const sides: List<Int> = [-columns, -1, 1, columns]
const sides_and_corners = sides + [-columns - 1, -columns + 1, columns - 1, columns + 1]

// A region spreads across the sides of its cells, and air that's against liquid across corners too.
inline fn steps_from(survey: Survey, cell: Cell) -> [Int] {
  if not survey.is_air(cell) or grid.is_edge(cell) { return sides }
  is_against_liquid =
    survey.is_liquid(cell - 1) or survey.is_liquid(cell + 1) or survey.is_liquid(cell + columns)
  if is_against_liquid { sides_and_corners } else { sides }
}

// A corner is only crossed through the top of a cell of liquid. If the air over that cell and the
// air beside it could have two pressures, the difference would pump the water for ever.
inline fn runs_into(survey: Survey, cell: Cell, other: Cell) -> Bool {
  is_side = (other - cell).abs() is 1 | grid.columns
  survey.matter[other] == survey.matter[cell]
    and (is_side or survey.is_liquid(min(cell, other) + columns))
}
