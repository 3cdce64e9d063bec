// A pit is a flaw that's too small to see, where a bubble can begin. It holds each one until that's
// large enough to tear free, and then starts the next, which is why bubbles rise in strings.
import ./bubbles { Bubble, Bubbles }
import ./chambers { Chambers }
import ./glass { Glass }
import ./grid { Point }
import ./ledger { Ledger }

// `grip` is the radius at which a bubble tears free, and `pace` says how fast the pit feeds it.
// `just_freed` is the serial of the bubble that it let go in its last step, if that had any gas.
pub data Pit { grip: F64, pace: F64, bubble: Bubble? = none, just_freed: Int? = none }

pub fn Pit.step(edit self, edit ledger: Ledger, edit bubbles: Bubbles, at: Point, is_wet: Bool) {
  @just_freed = none
  if not is_wet { return @lose(edit bubbles) }
  if @bubble is none and ledger.excess(grid.cell_at(at)) > 0 { @bubble = bubbles.seed(at) }
  if edit @bubble is some(bubble) {
    bubble.body.at = at
    bubble.trade(edit ledger, @pace)
  }

  if @radius() >= @grip { @let_go(edit bubbles) }
}

// A pit on something that overlaps a wall can pass through it, but its bubble can't come along.
pub fn Pit.stay_inside(edit self, edit bubbles: Bubbles, chambers: Chambers, going_to: Point) {
  from = @bubble?.body.cell() else return
  if not chambers.are_together(from, grid.cell_at(going_to)) { @lose(edit bubbles) }
}

// Lets go of a bubble that hasn't been fed in this step.
fn Pit.lose(edit self, edit bubbles: Bubbles) {
  if edit @bubble is some(bubble) { bubble.skip_trade() }
  @let_go(edit bubbles)
}

pub fn Pit.make_way(edit self, edit ledger: Ledger, glass: Glass, before: Chambers) {
  if edit @bubble is some(bubble) { bubble.make_way(edit ledger, glass, before) }
}

// The same flaw with no bubble, for a copy of a pit whose own has gone elsewhere.
pub fn Pit.emptied(self) -> Pit { Pit { grip: @grip, pace: @pace } }

pub fn Pit.radius(self) -> F64 { @bubble?.radius else 0.0 }

pub fn Pit.let_go(edit self, edit bubbles: Bubbles) {
  bubble = @bubble.take() else return
  if bubble.radius > 0.0 and bubble.burst_with is none { @just_freed = bubble.serial }
  bubbles.release(bubble)
}
