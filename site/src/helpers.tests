import ./bubbles { Bubble }
import ./caps
import ./glass { Glass, Tightness }
import ./grid { point }
import ./laws
import ./lens { Lens }
import ./player { Pace, Player, Touch }
import ./scenes { Scene }
import ./tools { Tool }
import ./trails { Trail }
import ./water
import ./world { World }

pub fn run(edit world: World, seconds: Int) {
  for _ in 0..seconds * 60 { world.step() }
}

// Lets some seconds pass on the clock, at sixty frames to each.
pub fn play(edit player: Player, seconds: Int, pace: Pace = :full) {
  for _ in 0..seconds * 60 { player.play(1.0 / 60.0, pace) }
}

// Every tool is pressed through a Player, as it is in the page. A test that has to change the world
// by hand too can pass a bare World, which is lent to a Player for that one press.
pub trait Touchable { touch(edit self, touches: [Touch]) }

Player is Touchable {
  fn touch(edit self, touches: [Touch]) {
    for touch in touches { @apply(touch) }
  }
}

World is Touchable {
  fn touch(edit self, touches: [Touch]) {
    var player = Player(self)
    player.touch(touches)
    self = player.world
  }
}

pub fn click<T: Touchable>(edit target: T, tool: Tool, x: F64, y: F64) {
  target.touch([:press(tool, point(x, y)), :lift])
}

// Presses at the first place, stays at each for some seconds, and lifts at the last.
pub fn drag<T: Touchable>(edit target: T, tool: Tool, path: [(F64, F64)], stay: F64 = 0.0) {
  steps = List.filled((stay * 60.0).round().to_int_clamped(0), Touch.step)
  moves = path.flat_map(((x, y)) => [Touch.move(point(x, y))] + steps)
  target.touch([Touch.press(tool, point(path[0].0, path[0].1))] + moves + [Touch.lift])
}

pub fn pour<T: Touchable>(edit target: T, x: F64, y: F64, seconds: F64) {
  drag(edit target, :pour, [(x, y)], stay: seconds)
}

pub fn with_caps_at(glass: Glass, tightness: Tightness) -> Glass {
  var turned = copy glass
  turned.tighten(tightness)
  turned
}

// Still life, some seconds after its cap was turned.
pub fn still_life(seconds: Int, tightness: Int = 0) -> Player {
  var player = Player(Scene.still_life.lay())
  player.set_conditions(20, tightness)
  play(edit player, seconds)
  player
}

pub fn lens_of(player: Player) -> Lens { player.lens else panic("the lens should be open") }

pub fn trail_of(player: Player) -> Trail {
  lens_of(player).trail else panic("there should be a trail")
}

// This is a copy of World.all_bubbles on purpose. A vessel's pressure and the lens go by that one,
// so if the tests did too, a bubble that it left out would be missed on both sides.
pub fn all_bubbles(world: World) -> List<Bubble> { world.held_bubbles() + world.bubbles.free }

// A small jar, which keeps the tests quick. Its walls are at x = 64 and 76, its floor at y = 70 and
// its rim at y = 44.
pub fn empty_jar() -> World {
  var world = World {}
  corners = [point(64.0, 44.0), point(64.0, 70.0), point(76.0, 70.0), point(76.0, 44.0)]
  for k in 1..4 { world.glass.draw(corners[k - 1], corners[k]) }
  world
}

// The jar with 190 cells of water, up to y = 50.
pub fn full_jar() -> World {
  var world = empty_jar()
  water.fill_up_to(edit world.ledger, world.glass, point(70.0, 50.0))
  world
}

// How many cells of water there are in a column of the grid.
pub fn depth_at(world: World, column: Int) -> F64 {
  var total = 0
  for row in 0..grid.rows { total += world.ledger.water[row * grid.columns + column] }
  F64(total) / F64(laws.cell_of_water)
}

pub fn pressure_in_jar(world: World) -> Int {
  world.ledger.pressure[grid.cell_at(point(67.0, 65.0))]
}

// The full jar, with a scratch in the middle of its floor.
pub fn scratched_jar() -> World {
  var world = full_jar()
  world.scratches.add(world.glass, point(70.0, 68.5))
  world
}

// The full jar with five scratches, and a tight cap that leaves 30 cells of room.
pub fn capped_jar() -> World {
  var world = full_jar()
  for k in 0..5 {
    world.scratches.add(world.glass, point(66.0 + F64(k) * 2.0, 68.5))
  }

  world.glass.add_cap(caps.fit(world.glass, point(70.0, 46.5)) else panic("the cap should fit"))
  world
}

// Compares every cell, bubble, drop and raisin, bit for bit. Random generators can't be compared.
pub fn are_same(a: World, b: World) -> Bool {
  (a.ticks, a.ledger, a.glass, a.currents, a.froth, a.regions, a.plain_air)
      == (b.ticks, b.ledger, b.glass, b.currents, b.froth, b.regions, b.plain_air)
    and (a.bubbles.free, a.scratches.all, a.morsels.all, a.spray.drops, a.mist.wisps)
      == (b.bubbles.free, b.scratches.all, b.morsels.all, b.spray.drops, b.mist.wisps)
}
