import random
import ./backs { Backs }
import ./grid { point }
import ./helpers {
  all_bubbles, are_same, capped_jar, click, drag, lens_of, play, pour, still_life, trail_of,
  with_caps_at,
}
import ./player { Pace, Player, Touch }
import ./scenes { Scene }
import ./tools { Tool }

fn cup() -> Player {
  var player = Player(Scene.blank.lay())
  drag(edit player, :mirror, [(70.0, 85.0), (77.0, 85.0), (77.0, 55.0)])
  player
}

fn undo(edit player: Player) {
  expect player.can_undo()
  player.apply(:undo)
}

// The walls, the caps, the distances to them and the shading are all the same.
fn expect_same_glass(now: Glass, was: Glass) {
  expect now.strokes == was.strokes and now.caps.size == was.caps.size
  expect was.caps.all(cap => now.caps.has(cap))

  turned = with_caps_at(was, now.tightness)
  expect Backs(now) == Backs(turned)
  expect now.mended().strokes == was.mended().strokes
  for cell in 0..grid.cell_count {
    expect now.clearance_at(grid.center_of(cell)) == turned.clearance_at(grid.center_of(cell))
    expect now.is_glass(cell) == was.is_glass(cell)
  }
}

test "lines are taken back one at a time, but not while the pen is down" {
  var player = Player(Scene.blank.lay())
  expect not player.can_undo()
  drag(edit player, :draw, [(60.0, 50.0), (60.0, 80.0)])
  first = copy player.world.glass
  player.apply(:press(:draw, point(60.0, 80.0)))
  player.apply(:move(point(80.0, 80.0)))
  held = copy player.world
  player.apply(:undo)
  expect not player.can_undo() and are_same(player.world, held)

  player.apply(:lift)
  undo(edit player)
  expect_same_glass(player.world.glass, first)
  undo(edit player)
  expect_same_glass(player.world.glass, Glass())
  expect not player.can_undo()
}

test "there's no Undo while any tool is held down" {
  var player = cup()
  player.apply(:press(Tool.all[each(0..Tool.all.size)], point(20.0, 30.0)))
  expect not player.can_undo()
  player.apply(:lift)
  expect player.can_undo()
}

test "a press that a second finger cuts short is an action of its own" {
  var player = Player(Scene.blank.lay())
  player.apply(:press(:draw, point(60.0, 50.0)))
  click(edit player, each(Tool.lens, Tool.pour), 20.0, 30.0)
  undo(edit player)
  expect player.world.glass.strokes.is_empty()
}

test "Undo passes over a pour and the lens, and the water runs off when its cup goes" {
  var player = cup()
  pour(edit player, 70.0, 60.0, 2.0)
  player.set_conditions(5, 0)
  click(edit player, :lens, 70.0, 80.0)
  play(edit player, 3)
  before = copy player.world.ledger
  expect before.spilled < before.poured / 10

  undo(edit player)
  expect player.world.glass.strokes.is_empty() and player.world.ledger == before
  play(edit player, 5)
  expect player.world.ledger.spilled == before.poured and not player.can_undo()
  expect player.world.ledger.celsius == 5 and lens_of(player).at == point(70.0, 80.0)
}

test "stirring, popping a cap, putting it back and a press that does nothing aren't actions" {
  var player = still_life(0)
  click(edit player, :cap, 38.0, 27.0)
  before = copy player.world.glass
  click(edit player, :draw, 20.0, 30.0)
  expect before.caps.size == 2

  drag(edit player, :stir, [(65.0, 60.0), (75.0, 60.0)])
  drag(edit player, :draw, [(-5.0, 30.0), (-5.0, 60.0)])
  click(edit player, :erase, 10.0, 10.0)
  click(edit player, :cap, 10.0, 10.0)

  // The bottle's cap is put back by a click on it, and then by one in the neck that it came from.
  for (x, y) in [(83.0, 16.0), (69.0, 18.5)] {
    click(edit player, :cap, 69.0, 18.5)
    expect player.world.glass.tightness == 0
    click(edit player, :cap, x, y)
    expect player.world.glass.tightness == 100
  }

  undo(edit player)
  expect_same_glass(player.world.glass, before)
}

test "a cap returns at the present tightness" {
  var player = cup()
  bare = copy player.world.glass
  click(edit player, :cap, 70.0, 57.0)
  capped = copy player.world.glass
  player.set_conditions(20, 50)
  click(edit player, :erase, 70.0, 57.0)
  expect capped.caps.size == 1 and player.world.glass.caps.is_empty()

  tightness = each(0, 50, 100)
  player.set_conditions(20, tightness)
  undo(edit player)
  expect_same_glass(player.world.glass, capped)
  play(edit player, 1)
  expect player.world.glass.tightness == tightness
  expect player.world.chambers.all.size == min(tightness, 1)
  undo(edit player)
  expect_same_glass(player.world.glass, bare)
}

test "a cap that another took the place of returns" {
  var player = still_life(0)
  before = copy player.world.glass
  click(edit player, :cap, 69.0, 19.5)
  expect player.world.glass.caps.size == 1 and player.world.glass.caps != before.caps
  undo(edit player)
  expect_same_glass(player.world.glass, before)
  expect player.world.glass.tightness == 100
}

test "a hole that's taken back before the next step lets no water out, at any pace" {
  var player = still_life(5)
  before = copy player.world.glass
  click(edit player, :erase, 83.0, 60.0)
  expect not player.world.glass.is_solid(grid.cell_at(point(83.0, 60.0)))
  undo(edit player)
  expect_same_glass(player.world.glass, before)
  play(edit player, 1, Pace.all[each(0..3)])
  play(edit player, 10)
  expect player.world.ledger.spilled == 0 and not player.can_undo()
}

test "a hole that has leaked is stopped, and what it spilled stays spilled" {
  var player = still_life(0)
  click(edit player, :erase, 83.0, 60.0)
  play(edit player, 1)
  undo(edit player)
  play(edit player, 3)
  spilled = player.world.ledger.spilled
  play(edit player, 3)
  expect spilled > 100_000 and player.world.ledger.spilled == spilled
}

test "a hole that's made too large to keep its shading is a hole again" {
  var player = still_life(0)
  click(edit player, :erase, 83.0, 60.0)
  holed = copy player.world.glass
  drag(edit player, :erase, [(83.0, 56.0), (83.0, 76.0)])
  above = grid.cell_at(point(69.0, 50.0))
  expect not Backs(player.world.glass).has(above)
  undo(edit player)
  expect_same_glass(player.world.glass, holed)
  expect Backs(player.world.glass).has(above)
}

// Where each scratch is, and how it makes its bubbles.
fn scratches_of(world: World) -> List<(grid.Point, F64, F64)> {
  world.scratches.all.map(scratch => (scratch.at, scratch.pit.grip, scratch.pit.pace))
}

test "one Undo takes a scratch, passing over one that missed, and the next takes the whole cup" {
  var player = cup()
  whole = copy player.world.glass
  click(edit player, :scratch, 70.0, 70.0)
  click(edit player, :scratch, 20.0, 30.0)
  expect player.world.scratches.all.size == 1
  undo(edit player)
  expect player.world.scratches.all.is_empty() and player.world.glass == whole
  undo(edit player)
  expect player.world.glass.strokes.is_empty() and not player.can_undo()
}

test "an erased scratch returns as it was and fizzes again, and the others keep their bubbles" {
  var player = still_life(1)
  before = scratches_of(player.world)
  click(edit player, :erase, 77.0, 72.0)
  play(edit player, 1)
  (bubbles, place) = (all_bubbles(player.world), point(77.0, 72.0))
  undo(edit player)
  expect scratches_of(player.world) == before and all_bubbles(player.world) == bubbles

  player.apply(:step)
  expect player.world.scratches.all.any(
    scratch => scratch.at == place and scratch.pit.radius() > 0.0
  )
}

test "the lens follows a bubble on, when the scratch that held it is taken back" {
  var player = still_life(0)
  click(edit player, :scratch, 66.0, 55.0)
  player.apply(:step)
  click(edit player, :lens, 66.0, 55.0)
  player.apply(:follow)
  expect trail_of(player).is_held
  undo(edit player)
  expect lens_of(player).at == point(66.0, 55.0) and lens_of(player).scratch(player.world) is none
  play(edit player, 8)
  expect trail_of(player).freed == 1 and trail_of(player).fate == :burst
}

// Whatever else reads the raisins and mints has to find just those that the picture shows.
fn in_sight(world: World) -> List<Morsel> {
  expect world.morsels.all.size <= 24 and world.morsels.all.all(morsel => morsel.radius > 0.0)
  world.morsels.all
}

// The place and size of each raisin and mint.
fn morsels_of(world: World) -> List<(grid.Point, F64)> {
  in_sight(world).map(morsel => (morsel.body.at, morsel.radius))
}

test "one Undo returns a scratch, a raisin and a piece of wall, and the next takes the raisin" {
  var player = cup()
  click(edit player, :scratch, 70.0, 82.0)
  click(edit player, :raisin, 70.0, 60.0)
  play(edit player, 3)
  before = copy player.world
  drag(edit player, :erase, [(70.0, 82.0), (80.0, 82.0)])
  expect player.world.scratches.all.is_empty() and morsels_of(player.world).is_empty()
  expect player.world.glass.strokes.size < before.glass.strokes.size

  play(edit player, each(0, 1))
  undo(edit player)
  expect_same_glass(player.world.glass, before.glass)
  expect scratches_of(player.world) == scratches_of(before)
  expect morsels_of(player.world) == morsels_of(before) and morsels_of(before).size == 1
  undo(edit player)
  expect player.world.morsels.all.is_empty() and player.world.scratches.all.size == 1
}

test "a mint returns as it was when the eraser reached it, not when the press came down" {
  var player = still_life(0)
  click(edit player, :mint, 38.0, 50.0)
  player.apply(:press(:erase, point(38.0, 35.0)))
  play(edit player, 2)
  before = morsels_of(player.world)
  player.apply(:move(before[3].0))
  play(edit player, 1)
  player.apply(:lift)
  expect player.world.morsels.all.size == 3 and before[3].1 < 1.7
  undo(edit player)
  expect morsels_of(player.world)[3] == before[3]
}

test "a mint that has melted uses its action up" {
  var player = still_life(0)
  click(edit player, :draw, 20.0, 30.0)
  click(edit player, :mint, 69.0, 70.0)
  play(edit player, 10)
  before = copy player.world
  undo(edit player)
  expect before.morsels.all.size == 3 and are_same(player.world, before) and player.can_undo()
}

test "a raisin that's taken back leaves its bubbles in the drink" {
  var player = still_life(0)
  click(edit player, :raisin, 69.0, 70.0)
  play(edit player, 1)
  (all, free) = (all_bubbles(player.world).size, player.world.bubbles.free.size)
  undo(edit player)
  expect player.world.morsels.all.size == 3 and all_bubbles(player.world).size == all
  expect player.world.bubbles.free.size == free + 12
}

fn drop_raisins(edit player: Player, count: Int) {
  for k in 0..count { click(edit player, :raisin, 20.0 + F64(k) * 5.0, 70.0) }
}

fn columns_of(world: World) -> List<F64> { morsels_of(world).map(((at, _)) => at.x.round()) }

test "Undo goes back through 20 actions" {
  var player = Player(Scene.blank.lay())
  drop_raisins(edit player, 22)
  for _ in 0..20 { undo(edit player) }
  expect not player.can_undo() and columns_of(player.world) == [20.0, 25.0]

  // Those that were taken back leave room for as many more, even in a pause.
  drop_raisins(edit player, 22)
  expect morsels_of(player.world).size == 24
}

test "the raisin that made way for a 25th returns, and is the oldest again" {
  var player = Player(Scene.blank.lay())
  drop_raisins(edit player, 24)
  before = columns_of(player.world)
  for _ in 0..2 {
    click(edit player, :mint, 10.0, 70.0)
    play(edit player, each(0, 1))
    expect columns_of(player.world) == before[1..] + [10.0]
    undo(edit player)
    expect columns_of(player.world) == before
  }
}

// A plain model of an action, from the rules. It has all the world as it was, and finds what was
// dropped and removed by looking before and after each touch.
data Memory { before: World, dropped: List<Morsel> = [], removed: List<Morsel> = [] }

// No two have the same pits, so this needn't trust their serials.
fn without(all: [Morsel], others: [Morsel]) -> List<Morsel> {
  all.filter(morsel => not others.any(other => other.pits[0].grip == morsel.pits[0].grip))
}

fn Memory.watch(edit self, edit player: Player, touch: Touch) {
  seen = in_sight(player.world)
  player.apply(touch)
  @dropped.extend(without(in_sight(player.world), seen))
  @removed.extend(without(seen, in_sight(player.world)))
}

fn Memory.is_action(self, world: World) -> Bool {
  (now, was) = (world.glass, @before.glass)
  now.strokes != was.strokes
    or now.caps.any(cap => not was.caps.has(cap))
    or was.caps.any(cap => not now.caps.has(cap))
    or scratches_of(world) != scratches_of(@before)
    or @dropped.size + @removed.size > 0
}

fn Memory.expect_undone(self, pressed: World, world: World) {
  expect_same_glass(world.glass, @before.glass)
  expect scratches_of(world) == scratches_of(@before)
  expected = without(in_sight(pressed), @dropped) + @removed
  expect in_sight(world).size == expected.size <= 24
  expect expected.all(morsel => morsels_of(world).has((morsel.body.at, morsel.radius)))
  expect (world.ticks, world.ledger, world.thermostat, world.glass.tightness)
    == (pressed.ticks, pressed.ledger, pressed.thermostat, pressed.glass.tightness)
  expect all_bubbles(world).sorted_by(bubble => bubble.serial)
    == all_bubbles(pressed).sorted_by(bubble => bubble.serial)
}

fn step_or_not(edit player: Player, edit rng: random.Rng) {
  for _ in 0..[0, 0, 1, 8][rng.below(4)] { player.apply(:step) }
}

test "in rough play, paused or not, each Undo does what a plain model says" {
  set_time_limit(8m)
  seed = each(0..10)
  var rng = random.new(seed), player = Player(capped_jar()), memories = List<Memory>(), undone = 0
  for round in 0..130 {
    player.set_conditions(rng.below(41), [0, 50, 100][rng.below(3)])
    step_or_not(edit player, edit rng)
    expect player.can_undo() == not memories.is_empty()

    // Actions pile up at first, and are mostly taken back later.
    if rng.below(130) < round - 30 {
      pressed = copy player.world
      player.apply(:undo)
      if memories.pop() is some(last) {
        last.expect_undone(pressed, player.world)
        undone += 1
      } else {
        expect are_same(player.world, pressed)
      }

      continue
    }

    tools = Tool.all[..] + [Tool.erase, Tool.cap] + List.filled(seed % 2 * 12, Tool.raisin)
    from = point(70.0, 56.0) + grid.scatter(edit rng, 1.0) * point(9.0, 16.0)
    var memory = Memory { before: player.world }
    memory.watch(edit player, :press(tools[rng.below(tools.size)], from))
    step_or_not(edit player, edit rng)
    memory.watch(edit player, :move(from + grid.scatter(edit rng, 6.0)))
    step_or_not(edit player, edit rng)
    memory.watch(edit player, :lift)
    if memory.is_action(player.world) { memories.push(memory) }
    if memories.size > 20 { _ = memories.remove(0) }
  }

  expect undone >= 20
}

test "raisins that were erased in a pause don't count toward the 24, and Undo returns the last" {
  var player = still_life(2)
  before = copy player.world.morsels.all
  for _ in 0..24 {
    click(edit player, :raisin, 30.0, 15.0)
    click(edit player, :erase, 30.0, 15.0)
  }

  expect player.world.morsels.all == before
  undo(edit player)
  expect player.world.morsels.all[..3] == before and columns_of(player.world)[3..] == [30.0]
}

test "a raisin that's erased and returned in one pause is bare, and its bubbles are in the drink" {
  var player = still_life(1)
  click(edit player, :raisin, 69.0, 70.0)
  play(edit player, 1)
  before = copy player.world
  held = before.morsels.all[3].pits.filter_map(pit => pit.bubble)
  click(edit player, :erase, 69.0, 81.5)
  expect player.world.morsels.all.size == 3
  undo(edit player)
  expect morsels_of(player.world) == morsels_of(before)
  expect player.world.morsels.all[3].pits.all(pit => pit.bubble is none)
  expect held.size == 12 and player.world.bubbles.free == before.bubbles.free + held
  expect player.world.ledger == before.ledger
}
