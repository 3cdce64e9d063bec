// The lens, which stays on a spot and watches it. It's only ever lent the world to read.
import ./bubbles { Bubble }
import ./grid { Cell, Point, tick }
import ./scratches { Scratch }
import ./world { World }

// The ring and the close-up both reach this far from its center.
pub const radius = 4.0

// A click this near to a scratch is moved onto it.
pub const snap = 2.0

// A scratch's bubbles are counted over this many steps, which is 5 seconds.
const steps_counted = 300

// The steps at which a scratch has lately let bubbles go, `since` the step when the lens came.
data Count { scratch: Point, since: Int, steps: List<Int> = [] }

pub type Lens { pub readonly at: Point, count: Count? = none }

pub fn Lens.new(world: World, at: Point) -> Lens {
  var lens = Lens { at }
  lens.find_scratch(world)
  lens
}

// Where a click puts the lens.
pub fn snapped(world: World, at: Point) -> Point {
  nearest = world.scratches.all.min_by(scratch => (scratch.at - at).length()) else return at
  if (nearest.at - at).length() <= snap { nearest.at } else { at }
}

pub fn Lens.cell(self) -> Cell { grid.cell_at(@at) }

// Scratches are too far apart for two to share a cell.
pub fn Lens.scratch(self, world: World) -> Scratch? {
  world.scratches.all.first_where(scratch => grid.cell_at(scratch.at) == @cell())
}

// The bubbles that show in the close-up, even in part. One that holds no gas doesn't exist.
pub fn Lens.bubbles(self, world: World) -> List<Bubble> {
  world.all_bubbles().filter(
    bubble => world.ledger.bubbles[bubble.id] > 0
      and (bubble.body.at - @at).length() < radius + bubble.radius
  )
}

// Starts the count again if the scratch under it has changed.
pub fn Lens.find_scratch(edit self, world: World) {
  place = @scratch(world)?.at
  if place != @count?.scratch {
    @count = place.map(scratch => Count { scratch, since: world.ticks })
  }
}

// It has to be shown every step, once.
pub fn Lens.watch(edit self, world: World) {
  has_freed = @scratch(world)?.pit.just_freed is not none
  if edit @count is some(count) {
    if has_freed { count.steps.push(world.ticks) }
    count.steps.retain(step => step > world.ticks - steps_counted)
  }
}

// The bubbles that its scratch lets go in a second. It's none until some time has passed.
pub fn Lens.rate(self, world: World) -> F64? {
  count = try @count
  steps = min(world.ticks - count.since, steps_counted)
  if steps == 0 { none } else { F64(count.steps.size) / (F64(steps) * tick) }
}
