// Scratches in the glass, each of which has one pit.
import random { Rng }
import ./backs { Backs }
import ./bubbles { Bubbles }
import ./chambers { Chambers }
import ./glass { Glass, tight }
import ./grid { Point }
import ./ledger { Ledger }
import ./pits { Pit }
import ./survey { Survey }

const spacing = 1.6

// A scratch that's made this near to a wall is moved onto it.
const snap = 2.0

pub data Scratch { at: Point, pit: Pit }

pub type Scratches { pub readonly all: List<Scratch> = [], rng: Rng }

pub fn Scratches.new() -> Scratches { Scratches { rng: random.new(3) } }

// Scratches a wall that's near, or else the back of the vessel that the point is in. It does
// nothing where there's no glass, or where there's a scratch already.
pub fn Scratches.add(edit self, glass: Glass, near: Point) {
  at = place(glass, near) else return
  if @all.any(scratch => (scratch.at - at).length() < spacing) { return }
  grip = 0.15 + @rng.float().powi(4) * 0.25
  @all.push(Scratch { at, pit: Pit { grip, pace: 0.3 + @rng.float() * 0.15 } })
}

// The glass that a scratch would be on.
type Ground = wall | back | nothing

// It takes several places at once, since the backs are slow to find.
fn grounds_at(glass: Glass, places: [Point]) -> List<Ground> {
  var grounds = places.map(at => if is_beside_wall(glass, at) { Ground.wall } else { :nothing })
  if not grounds.has(:nothing) { return grounds }
  backs = Backs(glass)
  for k, at in places {
    if grounds[k] == :nothing and backs.has(grid.cell_at(at)) { grounds[k] = :back }
  }

  grounds
}

fn place(glass: Glass, near: Point) -> Point? {
  if near.y > grid.table_top - 1.0 { return none }
  match grounds_at(glass, [near])[0] {
    :wall => onto_wall(glass, near)
    :back => near
    :nothing => none
  }
}

fn onto_wall(glass: Glass, near: Point) -> Point {
  // The nearest surface may be the table or a cap, which mustn't draw it away from its wall.
  moved = glass.clear_of_walls(near + glass.normal_at(near) * (0.5 - glass.clearance_at(near)))
  if is_beside_wall(glass, moved) { moved } else { glass.clear_of_walls(near) }
}

fn is_beside_wall(glass: Glass, at: Point) -> Bool {
  glass.strokes.any(stroke => stroke.distance_to(at) <= snap)
}

pub fn Scratches.polish(edit self, edit bubbles: Bubbles, at: Point, radius: F64) {
  @remove(edit bubbles, spot => (spot - at).length() <= radius)
}

// Removes those that are on nothing. A back counts whether it needs the caps on or off, since
// popping them takes no scratch.
pub fn Scratches.remove_hanging(edit self, edit bubbles: Bubbles, glass: Glass) {
  doubtful = on_nothing(glass, @all.map(scratch => scratch.at))
  if doubtful.is_empty() { return }
  var turned = copy glass
  turned.tighten(if glass.are_caps_on() { 0 } else { tight })
  hanging = on_nothing(turned, doubtful)
  @remove(edit bubbles, at => hanging.has(at))
}

fn on_nothing(glass: Glass, places: [Point]) -> List<Point> {
  var found = List<Point>()
  for k, ground in grounds_at(glass, places) {
    if ground == :nothing { found.push(places[k]) }
  }

  found
}

fn Scratches.remove(edit self, edit bubbles: Bubbles, is_chosen: fn(Point) -> Bool) {
  for edit scratch in @all {
    if is_chosen(scratch.at) { scratch.pit.let_go(edit bubbles) }
  }

  @all.retain(scratch => not is_chosen(scratch.at))
}

// Whether they're the very same scratches, whatever bubbles they hold.
pub spec fn are_alike(these: [Scratch], those: [Scratch]) -> Bool {
  these.size == those.size and every k in 0..these.size {
    identical(
      (these[k].at, these[k].pit.grip, these[k].pit.pace),
      (those[k].at, those[k].pit.grip, those[k].pit.pace),
    )
  }
}

// Has just the scratches that it once had. One that has been here all along keeps its bubble, and
// one that returns has none, since that was let go when it went.
pub fn Scratches.go_back_to(edit self, edit bubbles: Bubbles, was: [Scratch]) {
  claim are_alike(@all, was)

  for edit scratch in @all {
    if find(was, scratch.at) is none { scratch.pit.let_go(edit bubbles) }
  }

  @all = was.map(scratch => Scratch {
    ..scratch,
    pit: Pit { ..scratch.pit.emptied(), bubble: find(@all, scratch.at)?.pit.bubble },
  })
}

fn find(all: [Scratch], at: Point) -> Scratch? { all.first_where(scratch => scratch.at == at) }

pub fn Scratches.make_way(edit self, edit ledger: Ledger, glass: Glass, before: Chambers) {
  for edit scratch in @all { scratch.pit.make_way(edit ledger, glass, before) }
}

pub fn Scratches.step(edit self, edit ledger: Ledger, edit bubbles: Bubbles, survey: Survey) {
  for edit scratch in @all {
    scratch.pit.step(
      edit ledger,
      edit bubbles,
      scratch.at,
      survey.is_liquid(grid.cell_at(scratch.at)),
    )
  }
}
