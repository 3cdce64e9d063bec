// Everything on the table, and the order in which it moves.
import ./air
import ./bubbles { Bubble, Bubbles }
import ./caps
import ./chambers { Chambers }
import ./currents { Currents }
import ./froth
import ./glass { Glass, Stroke }
import ./grid { Cell, Point, cell_count }
import ./inventories
import ./laws { Celsius }
import ./ledger { Ledger }
import ./mist { Mist }
import ./morsels { Morsel, Morsels }
import ./overhangs
import ./plain_air { PlainAir }
import ./pressures
import ./regions { Region, Regions }
import ./scratches { Scratches }
import ./spray { Spray }
import ./survey { Survey }
import ./water { Diffusion }

const ticks_per_degree = 5
const tap_rate = 40

// In cells of water. A full stream needs about half of this to push a drink out of its way.
const most_surplus = 30

// `cleared` is the last revision of the glass that the water has made way for. A `tap` pours for
// ever.
pub data World {
  ledger: Ledger = Ledger(),
  glass: Glass = Glass(),
  survey: Survey = Survey(),
  chambers: Chambers = Chambers(Glass()),
  regions: Regions = Regions(),
  plain_air: PlainAir = PlainAir(),
  currents: Currents = Currents(),
  spray: Spray = Spray(),
  scratches: Scratches = Scratches(),
  morsels: Morsels = Morsels(),
  bubbles: Bubbles = Bubbles(),
  mist: Mist = Mist(),
  diffusion: Diffusion = Diffusion {},
  froth: List<F64> = grid.zeros(),
  cleared: Int = 0,
  tap: Point? = none,
  thermostat: Celsius = laws.room_temperature,
  ticks: Int = 0,
}

pub fn World.step(edit self) {
  // While the walls stand still, nothing passes from a cell in a closed vessel to one outside it,
  // or the other way, except through a loose cap. Drops are numbered after the cells, and are left
  // out.
  spec is_still = old @cleared == old @glass.revision
  spec walls = old @chambers
  claim before Ledger.flow(_, from, to, _) {
    if is_still and from < cell_count and to < cell_count {
      walls.are_together(from, to) or caps.may_leak(old @glass, from, to)
    }
  }

  claim before Ledger.diffuse(_, a, b) {
    if is_still { walls.are_together(a, b) }
  }

  claim before Ledger.breathe(_, cell, above, _) {
    if is_still { walls.are_together(cell, above) }
  }

  claim before Ledger.waft(_, from, to, _) {
    if is_still {
      walls.are_together(from, to) or caps.may_leak(old @glass, from, to)
    }
  }

  // And no gas above the water is written off as escaped while it's in one.
  claim before Ledger.vent(_, cell) {
    if is_still { walls.around(cell) is none }
  }

  @ticks += 1
  if @ticks % ticks_per_degree == 0 { @follow_thermostat() }
  @follow_glass()
  @survey.update(@chambers, @ledger, @froth)
  if @ticks == 1 { @plain_air.let_in(@survey, @ledger.celsius) }
  @find_pressures()
  @move_bubbles()
  under_glass = overhangs.find_pockets(@survey, @regions)
  @move_air(under_glass)
  @move_water(under_glass)
}

pub fn World.time(self) -> F64 { F64(@ticks) * grid.tick }

// Catches up with any change to the walls. Whatever they now cover is moved aside, but not through
// a wall that was there already, which the old chambers remember.
pub fn World.follow_glass(edit self) {
  if @cleared == @glass.revision { return }
  @spray.make_way(edit @ledger, @glass, @chambers)
  @bubbles.make_way(edit @ledger, @glass, @chambers)
  @scratches.make_way(edit @ledger, @glass, @chambers)
  @morsels.make_way(edit @ledger, @glass, @chambers)

  // This goes last, since a bubble that has no way out leaves its gas in the wall.
  water.make_way(edit @ledger, @glass, @chambers)
  @chambers = Chambers(@glass)
  @plain_air.clear_walls(@chambers)
  @cleared = @glass.revision
}

// Pours one tick's worth of sparkling water, or as much of that as there's room for.
pub fn World.pour(edit self, at: Point, cells_a_second: Size) {
  // No more is poured than a closed vessel has room for.
  claim if old @cleared == old @glass.revision
      and inventories.room_around(
        old @chambers,
        grid.cell_at(@glass.clear_of_walls(at)),
        old @ledger,
        old @spray.drops,
      ) is some(room) {
    @ledger.poured <= old @ledger.poured + room
  }

  @follow_glass()
  spout = @glass.clear_of_walls(at)
  if @is_backed_up(grid.cell_at(spout)) { return }
  wanted = laws.cell_of_water * cells_a_second / 60
  room = inventories.room_around(@chambers, grid.cell_at(spout), @ledger, @spray.drops) else wanted
  @spray.pour(edit @ledger, @glass, spout, min(wanted, room))
}

// Whether a cell is in a drink that's being filled faster than a narrow neck lets it out.
fn World.is_backed_up(self, cell: Cell) -> Bool {
  if not @survey.is_liquid(cell) { return false }
  cells = @regions.cells_of(@regions.around(cell))
  cells.sum(other => @ledger.water[other]) > (cells.size + most_surplus) * laws.cell_of_water
}

fn World.follow_thermostat(edit self) {
  @ledger.set_temperature(@thermostat.clamp(@ledger.celsius - 1, @ledger.celsius + 1))
}

fn World.find_pressures(edit self) {
  proved require @survey.agrees_with(@chambers)

  // Every cell in a closed vessel gets its vessel's pressure.
  claim every cell: Cell {
    if @chambers.around(cell) is some(chamber) {
      @ledger.pressure[cell] == chamber.inventory.pressure
    }
  }

  caps.leak(edit @ledger, edit @plain_air, @glass)
  air.surface(edit @ledger, @survey, @chambers)
  if not @chambers.all.is_empty() {
    bubbles = @all_bubbles()
    inventories.update(edit @chambers, @glass, @ledger, @plain_air.amounts, bubbles, @spray.drops)
  }

  @regions.divide(@survey, @chambers)
  @plain_air.follow_water(@survey, @regions, @chambers, @ledger.celsius)
  pressures.find(edit @regions, edit @plain_air, @survey, @ledger, @chambers)
  @bubbles.seed_on_shock(@ledger, @survey, @regions)
  @mist.mark_pops(@ledger, @regions)
  air.set_pressures(edit @ledger, @regions)
}

// The free bubbles go first, so that one that leaves its pit isn't fed twice in a tick.
fn World.move_bubbles(edit self) {
  @bubbles.step(edit @ledger, @glass, @survey, @currents)
  @scratches.step(edit @ledger, edit @bubbles, @survey)
  @morsels.move(@glass, @survey, @currents)
  @morsels.fizz(edit @ledger, edit @bubbles, @glass, @survey, @chambers)
  froth.measure(edit @froth, @survey, @bubbles.free)
}

fn World.move_air(edit self, under_glass: [Region]) {
  for chamber in @chambers.all {
    if chamber.is_tight(@glass) { air.hush(edit @ledger, chamber) }
  }

  air.breathe(edit @ledger, @survey, overhangs.brimful(@regions, under_glass, @chambers))
  air.spread(edit @ledger, @regions)
  overhangs.slide(edit @ledger, edit @plain_air, @regions, under_glass, @chambers)
  @mist.mark_escapes(@ledger, @survey, @regions)
  air.vent(edit @ledger, @regions)
  @mist.step(@glass, @time())
}

fn World.move_water(edit self, under_glass: [Region]) {
  if @tap is some(at) { @pour(at, tap_rate) }
  @spray.step(edit @ledger, edit @currents, @glass, @survey, @chambers)
  @currents.buoy(@survey, @froth)
  @currents.step(@survey, @regions, under_glass)
  water.step(edit @ledger, edit @spray, edit @diffusion, @survey, @currents)
}

// The caps rest at a lift of 0.0 when they're on, and 1.0 when they're off.
pub fn World.cap_lift(self) -> F64 {
  if @glass.are_caps_on() { 0.0 } else { 1.0 }
}

// Where a cap is seen. It rises as it's loosened, and one that's lifted off is held at a tilt
// beside its opening, out of the way.
pub fn World.place_of_cap(self, cap: Stroke, lift: F64) -> Stroke {
  width = cap.to.x - cap.from.x
  rise = F64(glass.tight - @glass.tightness) / F64(glass.tight) * 0.8
  middle = cap.middle() + grid.point(width + 7.0, -2.0) * lift - grid.point(0.0, rise)
  tilt = lift * 0.4
  half = grid.point(tilt.cos(), tilt.sin()) * (width / 2.0)
  Stroke { from: middle - half, to: middle + half }
}

// The tools find a cap where it rests, so that what a click does never depends on the pace.
pub fn World.caps_near(self, at: Point, reach: F64) -> List<Stroke> {
  @glass.caps.filter(cap => @place_of_cap(cap, @cap_lift()).distance_to(at) <= reach)
}

// What the dial on a cap reads.
pub fn World.pressure_on(self, cap: Stroke) -> laws.Pressure {
  if not @glass.are_caps_on() { return laws.open_air }
  caps.cells_inside(@glass, @chambers, cap).map(cell => @ledger.pressure[cell]).max()
    else laws.open_air
}

// The bubbles that are still in their pits.
pub fn World.held_bubbles(self) -> List<Bubble> {
  pits = @scratches.all.map(scratch => scratch.pit) + @morsels.all.flat_map(morsel => morsel.pits)
  pits.filter_map(pit => pit.bubble)
}

pub fn World.all_bubbles(self) -> List<Bubble> { @bubbles.free + @held_bubbles() }

// Returns any raisin or mint that made way for the new one.
pub fn World.drop_in(edit self, kind: morsels.Kind, at: Point) -> ignorable List<Morsel> {
  @morsels.add(edit @bubbles, kind, at)
}

// Returns the raisins and mints that it took.
pub fn World.erase(edit self, at: Point, radius: F64) -> ignorable List<Morsel> {
  revision = @glass.revision
  @glass.erase(at, radius)
  for cap in @caps_near(at, radius) { @glass.remove_cap(cap) }

  // This reaches farther, so that a wall's scratches go with it.
  @scratches.polish(edit @bubbles, at, radius + 1.5)
  if @glass.revision != revision { @scratches.remove_hanging(edit @bubbles, @glass) }
  @morsels.remove_near(edit @bubbles, at, radius)
}
