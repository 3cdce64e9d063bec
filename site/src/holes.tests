import random
import ./backs { Backs }
import ./glassware { Profile }
import ./grid { point }
import ./helpers { click, drag, run }
import ./scenes { Scene }
import ./scratches { Scratches }
import ./tools { Tool }
import ./water
import ./world { World }

fn is_shaded(world: World, at: Point) -> Bool { Backs(world.glass).has(grid.cell_at(at)) }

// Clicks with Scratch, and says whether that made one.
fn scratch(edit world: World, at: Point) -> Bool {
  before = world.scratches.all.size
  click(edit world, :scratch, at.x, at.y)
  world.scratches.all.size > before
}

fn rub_out(edit world: World, stroke: Stroke) {
  click(edit world, :erase, stroke.middle().x, stroke.middle().y)
}

// Runs for two seconds, and counts the bubbles that have risen from the newest scratch.
fn string_from_scratch(edit world: World) -> Int {
  newest = world.scratches.all.size - 1
  var born = Set<Int>()
  for _ in 0..120 {
    world.step()
    if world.scratches.all[newest].pit.bubble is some(bubble) { born.add(bubble.id) }
  }

  y = world.scratches.all[newest].at.y
  world.bubbles.free.count(bubble => born.has(bubble.id) and bubble.body.at.y < y - 1.0)
}

test "a bottle with a small hole spurts, keeps its sheen, and can be scratched above the hole" {
  set_time_limit(4m)
  var world = Scene.still_life.lay()
  click(edit world, :erase, 83.0, 70.0)
  run(edit world, 1)
  expect world.ledger.spilled > 0
  for y in 19..85 { expect is_shaded(world, point(69.0, F64(y))) }

  expect scratch(edit world, point(66.0, 55.0)) and world.scratches.all.size == 7
  expect string_from_scratch(edit world) >= 3
}

test "a bottle with a hole in each wall keeps its back, and the air beside it gets none" {
  var world = Scene.still_life.lay()
  drag(edit world, :erase, [(83.0, 68.0), (83.0, 73.0)])
  click(edit world, :erase, 55.0, 60.0)
  expect scratch(edit world, point(66.0, 55.0)) and scratch(edit world, point(69.0, 42.0))
  expect not scratch(edit world, point(51.0, 65.0)) and not is_shaded(world, point(51.0, 65.0))
}

test "a drawn bottle with a hole can be scratched while it's dry, and fizzes once it's mended" {
  var world = World {}
  drag(edit world, :mirror, [(70.0, 80.0), (77.0, 80.0), (77.0, 50.0)])
  click(edit world, :erase, 77.0, 75.0)
  expect scratch(edit world, point(70.0, 62.0))

  drag(edit world, :draw, [(77.0, 72.0), (77.0, 78.0)])
  water.fill_up_to(edit world.ledger, world.glass, point(70.0, 52.0))
  expect string_from_scratch(edit world) >= 3 and world.ledger.spilled == 0
}

test "a bottle that's rubbed out leaves no back, in whatever order it goes" {
  set_time_limit(4m)
  seed = each(0..8)
  var world = Scene.still_life.lay()
  var strokes = world.glass.strokes.filter(stroke => 54.0 < stroke.from.x < 84.0)
  var rng = random.new(seed)
  if seed > 0 { rng.shuffle(edit strokes) }
  for stroke in strokes { rub_out(edit world, stroke) }

  for cell, across in Backs(world.glass).across {
    if 50.0 < grid.center_of(cell).x < 88.0 { expect across is none }
  }

  expect not scratch(edit world, point(69.0, 55.0))
}

// The highest row that's shaded in the middle of the helpers' jar, whose rim is at y = 44.
fn top_of_back(world: World) -> Int? {
  across = Backs(world.glass).across
  List.filled_by(grid.rows, row => across[row * columns + 70]).find_where(part => part is not none)
}

test "a gap of over 12 cells lowers the back to where water would run out" {
  var world = helpers.empty_jar()
  (top, row) = each((53.0, 43), (51.0, 64))
  drag(edit world, :erase, [(76.0, 62.0), (76.0, top)])
  expect top_of_back(world) == row
}

test "so does a chipped rim" {
  var world = helpers.empty_jar()
  drag(edit world, :erase, [(76.0, 44.0), (76.0, 47.0)])
  expect top_of_back(world) == 48
}

test "a wall can be holed and patched again and again, and its patches holed too" {
  var world = helpers.empty_jar()
  aside = each(0.0, 0.8, -0.8)
  for y in [66.0, 62.0, 58.0, 54.0, 54.0, 58.0] {
    click(edit world, :erase, 76.0, y)
    expect top_of_back(world) == 43
    drag(edit world, :draw, [(76.0 + aside, y - 2.5), (76.0 + aside, y + 2.5)])
  }
}

test "rubbing out a long line that crosses a wall leaves just a hole" {
  var world = helpers.empty_jar()
  (from, to) = each((70.0, 110.0), (110.0, 70.0))
  for tool in [Tool.draw, :erase] { drag(edit world, tool, [(from, 60.0), (to, 60.0)]) }
  expect not world.glass.is_solid(grid.cell_at(point(76.0, 60.0))) and top_of_back(world) == 43
}

test "a line between two vessels leaves no back between them once it's rubbed out" {
  var world = Scene.still_life.lay()
  drag(edit world, :draw, [(83.0, 70.0), (91.5, 70.0)])

  // The first of these spares their walls, and the second holes both.
  (from, to) = each((84.5, 90.0), (83.0, 91.5))
  drag(edit world, :erase, [(from, 70.0), (to, 70.0)])
  expect not is_shaded(world, point(87.0, 62.0)) and not scratch(edit world, point(87.0, 62.0))
  expect is_shaded(world, point(69.0, 50.0)) and is_shaded(world, point(104.0, 50.0))
}

test "a hole in a bell leaves no bare strip on the tank behind it" {
  var world = Scene.bells.lay()
  click(edit world, :erase, 90.0, 52.0)
  expect is_shaded(world, point(90.0, 51.5)) and is_shaded(world, point(90.0, 52.5))
}

// ## Any small holes, in any vessel

// The last three are drawn by the viewer: in one line with Mirror, as two walls that stand on a
// longer floor, and in dashes that only just touch.
type Make = bottle | flute | tumbler | flask | coupe | mirrored | on_a_floor | dashed

// Makes a vessel whose left side is at `left`, and returns where its right side is.
fn make_vessel(edit world: World, edit rng: random.Rng, make: Make, left: F64) -> F64 {
  (half, lean) = (5.0 + rng.float() * 9.0, rng.float() * 4.0)
  (x, floor, rim) = (left + half + 4.0, 60.0 + rng.float() * 26.0, 30.0)
  match make {
    :bottle => return blow(edit world, glassware.bottle, left)
    :flute => return blow(edit world, glassware.flute, left, stem: 17.0)
    :tumbler => return blow(edit world, glassware.tumbler, left)
    :flask => return blow(edit world, glassware.flask, left)
    :coupe => return blow(edit world, glassware.coupe, left, stem: 30.0)
    :mirrored => {
      corner = (x + half, floor - rng.float() * 12.0)
      drag(edit world, :mirror, [(x, floor), corner, (x + half + lean, rim)])
    }
    :on_a_floor => {
      drag(edit world, :draw, [(left, floor), (x + half + 4.0, floor)])
      for side in [-1.0, 1.0] {
        top = (x + (half + lean) * side, rim)
        drag(edit world, :draw, [top, (x + half * side, floor - rng.float())])
      }
    }
    :dashed => {
      drag(edit world, :draw, [(x - half, floor), (x + half, floor)])
      for side in [-1.0, 1.0] {
        for dash in 0..7 {
          (wall, foot) = (x + half * side, floor - 0.5 - F64(dash) * 4.0)
          drag(edit world, :draw, [(wall, foot), (wall, foot - 3.5)])
        }
      }
    }
  }

  x + half + 4.0
}

fn blow(edit world: World, profile: Profile, left: F64, stem: F64 = 0.0) -> F64 {
  half = profile.map(((width, _)) => width).max() else panic("a profile has points")
  glassware.stand(edit world.glass, profile, left + half, stem: stem)
  left + 2.0 * half
}

// Rubs holes of up to 8 cells in a vessel's strokes, clear of its rim and of each other.
fn rub_holes(edit world: World, edit rng: random.Rng, strokes: [Stroke]) {
  rim = strokes.map(stroke => stroke.from.y).min() else panic("a vessel has glass")
  var holes = List<Point>()
  for _ in 0..8 {
    middle = strokes[rng.below(strokes.size)].middle()
    if middle.y < rim + 7.0 or holes.any(hole => (hole - middle).length() < 11.0) { continue }
    holes.push(middle)
    reach = rng.float() * 2.0
    for stroke in strokes {
      if (stroke.middle() - middle).length() <= reach { rub_out(edit world, stroke) }
    }
  }
}

fn can_scratch(glass: Glass, at: Point) -> Bool {
  var scratches = Scratches()
  scratches.add(glass, at)
  not scratches.all.is_empty()
}

test "small holes change neither the shading nor what can be scratched, in or between vessels" (
  first: Make,
  second: Make,
  seed: u16,
) {
  set_time_limit(4m)
  var world = World {}, rng = random.new(seed)
  between = make_vessel(edit world, edit rng, first, 10.0) + 4.0 + rng.float() * 6.0
  count = world.glass.strokes.size
  right = make_vessel(edit world, edit rng, second, between)
  whole = copy world.glass
  rub_holes(edit world, edit rng, whole.strokes[..count])
  rub_holes(edit world, edit rng, whole.strokes[count..])

  gone = whole.strokes.filter(stroke => not world.glass.strokes.has(stroke))
  (before, after) = (Backs(whole).across, Backs(world.glass).across)
  expect before.count(across => across is not none) > 200
  for cell in 0..grid.cell_count {
    if whole.is_solid(cell) { continue }

    // A nick where two lines meet is a new shape, which can move the highlights by a hair.
    expect (after[cell] else -1.0).is_near(before[cell] else -1.0, 0.05)
  }

  // The outside of a wall can be scratched from two cells away, but not once it has gone.
  for _ in 0..20 {
    near = if gone.is_empty() { point(right, 50.0) } else { gone[rng.below(gone.size)].middle() }
    at = near + grid.scatter(edit rng, 8.0)
    if before[grid.cell_at(at)] is not none or not is_within(2.0, gone, at) {
      expect can_scratch(world.glass, at) == can_scratch(whole, at)
    }
  }
}

fn is_within(reach: F64, strokes: [Stroke], at: Point) -> Bool {
  strokes.any(stroke => stroke.distance_to(at) <= reach)
}
