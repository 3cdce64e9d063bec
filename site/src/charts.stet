// A bubble's trail, as the page shows it.
import ./grid { Point, point, tick }
import ./readings { in_microliters }
import ./trails { Trail }

// A longer trail is thinned to about this many points.
const most_points = 120

// The points run from (0, 0) at the bottom left to (1, 1), where the chart has `peak` and
// `seconds`.
pub data Chart {
  points: List<Point>,
  freed: Point?,
  gas: Text,
  peak: Text,
  seconds: F64,
  story: Text,
}

pub fn Chart.of(trail: Trail) -> Chart {
  (last, peak) = (trail.gas.size - 1, trail.gas.max() else 0)
  var steps = List<Int>()
  for step in 0..last by last / most_points + 1 { steps.push(step) }
  steps.push(last)
  if trail.freed is some(step) { steps.push(step) }
  Chart {
    points: steps.sorted().map(step => point_of(trail, step, peak)),
    freed: trail.freed.map(step => point_of(trail, step, peak)),
    gas: in_microliters(trail.gas[last]),
    peak: in_microliters(peak),
    seconds: F64(last) * tick,
    story: story_of(trail),
  }
}

fn point_of(trail: Trail, step: Int, peak: Size) -> Point {
  point(F64(step) / F64(max(trail.gas.size - 1, 1)), F64(trail.gas[step]) / F64(max(peak, 1)))
}

fn story_of(trail: Trail) -> Text {
  last = in_microliters(trail.gas[trail.gas.size - 1])
  match (trail.freed.map(step => in_microliters(trail.gas[step])), trail.fate) {
    (none, none) => if trail.is_held { "It hasn't broken free yet." } else { "It's already free." }
    (none, some(:burst)) => "It burst with {last}."
    (none, some(:dissolved)) => if trail.is_held {
      "It dissolved, and never broke free."
    } else {
      "It dissolved."
    }
    (some(gas), none) => "It broke free with {gas}."
    (some(gas), some(:burst)) => "It broke free with {gas}, and burst with {last}."
    (some(gas), some(:dissolved)) => "It broke free with {gas}, and dissolved."
  }
}
