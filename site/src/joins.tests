import math { tau }
import random
import ./backs { Backs }
import ./glass { Glass }
import ./grid { Point, point }
import ./helpers { click, drag, play, pour }
import ./player { Player }
import ./scenes { Scene }
import ./vessels { closed_vessels }

// A cup whose left wall is in two lines. The upper one ends at y = 69.9.
fn cup_with_join(second_start: F64) -> Player {
  var player = Player(Scene.blank.lay())
  drag(edit player, :draw, [(60.0, 50.0), (60.0, 69.9)])
  drag(edit player, :draw, [(60.0, second_start), (60.0, 82.0)])
  drag(edit player, :draw, [(60.0, 82.0), (80.0, 82.0)])
  drag(edit player, :draw, [(80.0, 82.0), (80.0, 50.0)])
  player
}

test "two lines that overlap in the picture hold water and have a back, but a plain gap leaks" {
  set_time_limit(4m)
  (second_start, is_whole) = each((71.1, true), (71.3, true), (73.0, false))
  var player = cup_with_join(second_start)
  pour(edit player, 70.0, 55.0, 4.0)
  play(edit player, 20)
  click(edit player, :scratch, 70.0, 60.0)
  expect (player.world.ledger.spilled == 0) == is_whole
  expect (player.world.scratches.all.size == 1) == is_whole
}

// How the last line of a box stops short: of the first one's end, or of its side.
type Meeting = end_to_end | end_to_side

data Box { glass: Glass, middle: Point, join: Point }

// A closed box at any slant, but for a gap between two of the pen's paths. Glass is 1.5 thick, so
// that's the widest gap that doesn't show.
fn box_with_gap(meeting: Meeting, seed: Int, gap: F64) -> Box {
  var glass = Glass(), rng = random.new(seed)
  (middle, angle) = (point(70.0, 50.0) + grid.scatter(edit rng, 0.5), rng.float() * tau)
  along = point(angle.cos(), angle.sin())
  across = along.perpendicular()
  path: List<(F64, F64)> = match meeting {
    :end_to_end => [
      (0.0, 12.0),
      (12.0, 12.0),
      (12.0, -12.0),
      (-12.0, -12.0),
      (-12.0, 12.0),
      (-gap, 12.0),
    ]
    :end_to_side => [(12.0, 20.0), (12.0, -12.0), (-12.0, -12.0), (-12.0, 12.0), (12.0 - gap, 12.0)]
  }

  corners = path.map(((x, y)) => middle + along * x + across * y)
  for k in 1..corners.size { glass.draw(corners[k - 1], corners[k]) }
  Box { glass, middle, join: corners[corners.size - 1] + along * (gap / 2.0) }
}

fn Box.is_closed(self) -> Bool {
  closed_vessels(@glass).any(vessel => vessel.has[grid.cell_at(@middle)])
}

// How many of the cells that are clear of its walls have a back.
fn Box.back(self) -> Int {
  backs = Backs(@glass)
  grid.cells_near(@middle, 10.0).count(cell => backs.has(cell))
}

type Hundredths = Int where 0 <= it <= 50

test "glass that looks whole is closed and has a back, at any slant, and a plain gap is open" (
  meeting: Meeting,
  seed: u16,
  overlap: Hundredths,
) {
  var box = box_with_gap(meeting, seed, 1.5 - F64(overlap) / 100.0)
  expect box.is_closed() and box.back() == grid.cells_near(box.middle, 10.0).size

  // Rubbing out other glass has the walls worked out afresh.
  box.glass.draw(point(10.0, 10.0), point(10.0, 10.0))
  box.glass.erase(point(10.0, 10.0), 1.2)
  expect box.is_closed() and not box_with_gap(meeting, seed, 3.5).is_closed()
}

test "a hole at a join leaks, and keeps the back, as one in a single line does" (
  meeting: Meeting,
  seed: u16,
  overlap: Hundredths,
) {
  var box = box_with_gap(meeting, seed, 1.5 - F64(overlap) / 100.0)
  box.glass.erase(box.join, 2.0)
  expect not box.is_closed() and box.back() == grid.cells_near(box.middle, 10.0).size
}
