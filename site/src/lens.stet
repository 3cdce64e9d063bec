// The lens, which watches a spot or follows a bubble. It's only ever lent the world to read.
import ./bubbles { Bubble }
import ./grid { Cell, Point, tick }
import ./scratches { Scratch }
import ./trails { Trail }
import ./world { World }

// The ring and the close-up both reach this far from its center.
pub const radius = 4.0

// A click this near to a scratch is moved onto it.
pub const snap = 2.0

// A scratch's bubbles are counted over this many steps, which is 5 seconds.
const steps_counted = 300

// The steps at which a scratch has lately let bubbles go, `since` the step when the lens came.
data Count { scratch: Point, since: Int, steps: List<Int> = [] }

// It `is_waiting` while it's to follow a scratch's next bubble.
pub type Lens {
  pub readonly at: Point,
  pub readonly trail: Trail? = none,
  pub readonly is_waiting: Bool = false,
  count: Count? = none,
}

pub fn Lens.new(world: World, at: Point) -> Lens {
  var lens = Lens { at }
  lens.find_scratch(world)
  lens
}

// Where a click puts the lens.
pub fn snapped(world: World, at: Point) -> Point {
  nearest = world.scratches.all.min_by(scratch => (scratch.at - at).length()) else return at
  if (nearest.at - at).length() <= snap { nearest.at } else { at }
}

pub fn Lens.cell(self) -> Cell { grid.cell_at(@at) }

// Scratches are too far apart for two to share a cell.
pub fn Lens.scratch(self, world: World) -> Scratch? {
  world.scratches.all.first_where(scratch => grid.cell_at(scratch.at) == @cell())
}

// The bubbles that show in the close-up, even in part. One that holds no gas doesn't exist.
pub fn Lens.bubbles(self, world: World) -> List<Bubble> {
  world.all_bubbles().filter(
    bubble => world.ledger.bubbles[bubble.id] > 0
      and (bubble.body.at - @at).length() < radius + bubble.radius
  )
}

// Starts the count again if the scratch under it has changed, and stops waiting if there is none.
pub fn Lens.find_scratch(edit self, world: World) {
  place = @scratch(world)?.at
  if place is none { @is_waiting = false }
  if place != @count?.scratch {
    @count = place.map(scratch => Count { scratch, since: world.ticks })
  }
}

// It has to be shown every step, once.
pub fn Lens.watch(edit self, world: World) {
  // Once it has a bubble, it never has another, and the trail of one that has gone is final.
  claim if old @trail is some(was) { @trail?.serial == was.serial }
  claim if old @trail?.fate is not none { identical(@trail, old @trail) }

  just_freed = @scratch(world)?.pit.just_freed
  if edit @count is some(count) {
    if just_freed is not none { count.steps.push(world.ticks) }
    count.steps.retain(step => step > world.ticks - steps_counted)
  }

  if edit @trail is some(trail) {
    trail.watch(world)
  } else if @is_waiting {
    @trail = if just_freed is some(serial) {
      Trail.of_freed(world, serial)
    } else {
      @quarry(world).map(bubble => Trail(world, bubble))
    }

    @is_waiting = @trail is none
  }

  @keep_up(world)
}

fn Lens.keep_up(edit self, world: World) {
  @at = @trail?.at else return
  @find_scratch(world)
}

pub fn Lens.is_following(self) -> Bool {
  @is_waiting or (@trail is some(trail) and trail.fate is none)
}

pub fn Lens.can_follow(self, world: World) -> Bool {
  @is_following() or @scratch(world) is not none or @quarry(world) is not none
}

// It keeps to the bubble that it has, for as long as that lasts.
pub fn Lens.follow(edit self, world: World) {
  claim if old @is_following() { identical(self, old self) }

  if @is_following() or not @can_follow(world) { return }
  @trail = @quarry(world).map(bubble => Trail(world, bubble))
  @is_waiting = @trail is none
  @keep_up(world)
}

// The bubble that its scratch is swelling, or away from a scratch, the nearest in the close-up.
fn Lens.quarry(self, world: World) -> Bubble? {
  bubbles = @bubbles(world).filter(bubble => bubble.burst_with is none)
  if @scratch(world) is some(scratch) {
    bubbles.first_where(bubble => bubble.serial == scratch.pit.bubble?.serial)
  } else {
    bubbles.min_by(bubble => (bubble.body.at - @at).length())
  }
}

// The bubbles that its scratch lets go in a second. It's none until some time has passed.
pub fn Lens.rate(self, world: World) -> F64? {
  count = try @count
  steps = min(world.ticks - count.since, steps_counted)
  if steps == 0 { none } else { F64(count.steps.size) / (F64(steps) * tick) }
}
