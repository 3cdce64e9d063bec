// A slow, plain model of the closed vessels, for other tests to hold each step to. It goes by the
// glass and the textbook's laws, and mustn't call the code in chambers, inventories, contents or
// laws.
import ./caps
import ./contents { Contents }
import ./glass { Glass, tight }
import ./grid { Cell, cell_count, columns, point }
import ./helpers { all_bubbles, with_caps_at }
import ./ledger { Ledger }
import ./morsels
import ./world { World }

// One that `is_on_table` has no bottom, so its water runs off.
pub data Vessel { cells: List<Cell>, has: List<Bool>, is_on_table: Bool }

// Each open space that doesn't reach an edge of the world.
pub fn closed_vessels(glass: Glass) -> List<Vessel> {
  var vessels = List<Vessel>(), is_seen = List.filled(cell_count, false)
  for first in 0..cell_count {
    if is_seen[first] or glass.is_solid(first) { continue }
    var cells = List<Cell>(), has = List.filled(cell_count, false), waiting: List<Cell> = [first]
    while waiting.pop() is some(cell) {
      if has[cell] or glass.is_solid(cell) { continue }
      (has[cell], is_seen[cell]) = (true, true)
      cells.push(cell)
      if not grid.is_edge(cell) { waiting.extend(grid.neighbors(cell)) }
    }

    if cells.any(grid.is_edge) { continue }
    is_on_table = cells.any(cell => grid.is_table(cell + columns))
    vessels.push(Vessel { cells, has, is_on_table })
  }

  vessels
}

// What a vessel holds, in the ledger's units. Its `gas` is dissolved or free, and has no plain air.
pub data Stock { water: Int, gas: Int, free_gas: Int, plain_air: F64 }

pub fn Vessel.stock(self, world: World) -> Stock {
  ledger = world.ledger
  var water = 0, dissolved = 0, free_gas = 0, plain_air = 0.0
  for cell in @cells {
    water += ledger.water[cell]
    dissolved += ledger.dissolved[cell]
    free_gas += ledger.trapped[cell]

    // The plain air that a new cap covers isn't cleared away until the world follows the glass.
    if not world.glass.is_solid(cell) { plain_air += world.plain_air.amounts[cell] }
  }

  for drop in world.spray.drops {
    if @has[drop.body.cell()] {
      water += ledger.water[drop.place]
      dissolved += ledger.dissolved[drop.place]
    }
  }

  for bubble in all_bubbles(world) {
    if @has[bubble.body.cell()] { free_gas += ledger.bubbles[bubble.id] }
  }

  Stock { water, gas: dissolved + free_gas, free_gas, plain_air }
}

// The pressure in millibars that README.md gives. Here water, room and gas are all in cells.
fn Vessel.right_pressure(self, stock: Stock, before: F64, celsius: F64) -> F64 {
  water = F64(stock.water) / 1e4
  room = max(F64(@cells.size) - water, 0.0)
  air = min(stock.plain_air / 1e6, room * 293.0 / 273.0)

  // How much gas a cell of water and a cell of room each hold, for each bar.
  (in_water, in_room) = (36.0 / (21.0 + celsius), 293.0 / (273.0 + celsius))
  balance =
    ((F64(stock.gas) / 1e6 + air) / max(water * in_water + room * in_room, 1e-9)).clamp(1.0, 12.0)

  spare_room = max(4.0 - room, 0.0)
  gas_law = (F64(stock.free_gas) / 1e6 + air + spare_room * in_room * balance)
    / ((room + spare_room) * in_room)
  1000.0 * min(gas_law, max(before / 1000.0, balance)).clamp(1.0, 12.0)
}

// Steps a world, and checks each of its closed vessels every time. `last` has what each of them
// held as the last step began. `all_glass` has the vessels that would be closed with the caps off.
pub type Inspector {
  vessels: List<Vessel> = [],
  all_glass: List<Vessel> = [],
  revision: Int = -1,
  last: List<Stock> = [],
}

pub fn Inspector.new() -> Inspector { Inspector {} }

pub fn Inspector.step(edit self, edit world: World) {
  if @revision != world.glass.revision { @follow_glass(edit world) }

  // The first step puts the plain air in.
  if world.ticks == 0 { return world.step() }

  stocks = @take_stock(world)
  pressures = @vessels.map(vessel => vessel.mean_pressure(world.ledger))
  held = @vessels.map(vessel => vessel.held(world))
  celsius = world.ledger.celsius
  behind_glass = @all_glass.map(vessel => vessel.stock(world))

  world.step()

  // However the caps are turned, nothing passes through glass.
  for k, vessel in @all_glass {
    if not vessel.is_on_table { expect vessel.stock(world).is_same_as(behind_glass[k]) }
  }

  for k, vessel in @vessels {
    vessel.expect_right_pressure(world, stocks[k], pressures[k])
    if not vessel.is_on_table { expect vessel.stock(world).is_same_as(stocks[k]) }

    // These are the terms on which it's proved that the pressure doesn't fall.
    last = @last.get(k) else continue
    if not last.is_same_as(stocks[k]) { continue }
    (was, now) = (held[k], vessel.held(world))
    expect now.water == was.water and now.room == was.room
    expect now.dissolved + now.free == was.dissolved + was.free
    if now.free >= was.free and world.ledger.celsius == celsius {
      expect vessel.mean_pressure(world.ledger) >= pressures[k]
    }
  }

  @last = stocks
}

// A loose cap leaks before the pressure is found.
fn Inspector.take_stock(self, world: World) -> List<Stock> {
  if world.glass.tightness is 0 | glass.tight { return @vessels.map(vessel => vessel.stock(world)) }

  var leaked = copy world
  caps.leak(edit leaked.ledger, edit leaked.plain_air, world.glass)
  @vessels.map(vessel => vessel.stock(leaked))
}

fn Vessel.mean_pressure(self, ledger: Ledger) -> F64 {
  F64(@cells.sum(cell => ledger.pressure[cell])) / F64(@cells.size)
}

// What the world last took the vessel to hold.
fn Vessel.held(self, world: World) -> Contents {
  world.chambers.around(@cells[0])?.inventory.held else panic("a closed vessel should be a chamber")
}

fn Vessel.expect_right_pressure(self, world: World, stock: Stock, before: F64) {
  held = @held(world)
  expect held.water == stock.water and held.dissolved == stock.gas - stock.free_gas
  expect held.room == max(@cells.size * 10_000 - stock.water, 0)

  // The ledger rounds to whole millibars, twice.
  pressure = world.ledger.pressure[@cells[0]]
  expect (F64(pressure) - @right_pressure(stock, before, F64(world.ledger.celsius))).abs() <= 2.0
  expect @cells.all(cell => world.ledger.pressure[cell] == pressure)
}

fn Stock.is_same_as(self, was: Stock) -> Bool {
  @water == was.water and @gas == was.gas and (@plain_air - was.plain_air).abs() < 0.01
}

// What new glass pushes aside has to stay in its vessel, so long as that has space for its water.
fn Inspector.follow_glass(edit self, edit world: World) {
  stocks = @vessels.map(vessel => vessel.stock(world))
  world.follow_glass()
  for k, vessel in @vessels {
    space = vessel.cells.count(cell => not world.glass.is_solid(cell)) * 20_000
    if vessel.is_broken(world.glass) or space <= stocks[k].water { continue }
    now = vessel.stock(world)
    expect now.water == stocks[k].water and now.gas == stocks[k].gas
  }

  (@vessels, @revision, @last) = (closed_vessels(world.glass), world.glass.revision, [])
  expect world.chambers.all.size == @vessels.size
  @all_glass = closed_vessels(with_caps_at(world.glass, 0))
}

fn Vessel.is_broken(self, glass: Glass) -> Bool {
  @cells.any(
    cell => grid.neighbors(cell).any(other => not @has[other] and not glass.is_solid(other))
  )
}

pub fn Inspector.run(edit self, edit world: World, ticks: Int) {
  for _ in 0..ticks { @step(edit world) }
}

test "a sealed jar's contents stay exactly the same, though its plain air is kept in floats" {
  var world = helpers.capped_jar(), inspector = Inspector()
  world.drop_in(each(morsels.Kind.raisin, :mint), point(70.0, 60.0))
  inspector.run(edit world, 10 * 60)

  // There are 190 cells of water with four times their volume of gas, and 30 cells of air.
  held = inspector.vessels[0].held(world)
  expect held.water == 1_900_000 and held.room == 300_000
  expect held.dissolved + held.free == 790_000_000
}

test "glass that's drawn inside a closed jar pushes nothing out through its wall" {
  var world = helpers.capped_jar(), inspector = Inspector()
  world.drop_in(:mint, point(66.0, 60.0))
  inspector.run(edit world, 20)

  // Three lines make the wall so thick that the outside is nearer than the inside.
  for x in [65.0, 66.0, 67.0] { world.glass.draw(point(x, 48.0), point(x, 68.0)) }
  inspector.run(edit world, 20)
  expect world.ledger.escaped == 0 and world.ledger.spilled == 0
}

test "a wall that's drawn through a raisin lets none of its bubbles across" {
  var world = helpers.capped_jar(), inspector = Inspector()
  world.drop_in(:raisin, point(70.0, 66.0))
  inspector.run(edit world, 60)
  x = world.morsels.all[0].body.at.x + F64(each(-4..=4)) * 0.3
  world.glass.draw(point(x, 46.0), point(x, 70.0))
  inspector.run(edit world, 60)
  expect inspector.vessels.size == 2
}

test "a closed jar that's filled with glass loses just the water that can't be packed in" {
  var world = helpers.capped_jar(), inspector = Inspector()
  inspector.run(edit world, 2)
  for x in 65..=73 { world.glass.draw(point(F64(x), 47.0), point(F64(x), 70.0)) }
  inspector.run(edit world, 1)

  // One column of 22 cells is left, for 190 cells of water.
  expect inspector.vessels.map(vessel => vessel.cells.size) == [22]
  expect world.ledger.spilled == (190 - 2 * 22) * 10_000
}

test "what's in a space that's filled with glass doesn't pass into the one beside it" {
  var world = helpers.capped_jar(), inspector = Inspector()
  inspector.run(edit world, 60)
  world.glass.draw(point(64.0, 66.5), point(76.0, 66.5))
  inspector.run(edit world, 1)
  expect inspector.vessels.size == 2
  expect all_bubbles(world).any(bubble => {
    bubble.body.at.y > 67.0 and world.ledger.bubbles[bubble.id] > 0
  })

  world.glass.draw(point(64.0, 68.0), point(76.0, 68.0))
  inspector.run(edit world, 2)
  expect inspector.vessels.size == 1 and world.ledger.spilled > 190_000
}

// Heights are in quarters of a cell from the cap's middle.
type Offset = Int where -8 <= it <= 8

test "a lid of glass holds, wherever it lies across a loose cap" (left: Offset, right: Offset) {
  var world = helpers.capped_jar(), inspector = Inspector()
  world.glass.draw(point(64.0, 46.5 + F64(left) / 4.0), point(76.0, 46.5 + F64(right) / 4.0))
  world.glass.tighten(5)
  inspector.run(edit world, 30)
  expect not inspector.all_glass.is_empty()
}

test "a cap seals in the air that fills the jar's room at that temperature" {
  var world = helpers.full_jar()
  (celsius, cells_of_air) = each((0, 32.2), (20, 30.0), (40, 28.1))
  world.thermostat = celsius
  helpers.run(edit world, 2)
  world.glass.add_cap(caps.fit(world.glass, point(70.0, 46.5)) else panic("the cap should fit"))
  world.step()
  expect (F64(world.chambers.all[0].inventory.held.free) / 1e6).is_near(cells_of_air, 0.1)
}
