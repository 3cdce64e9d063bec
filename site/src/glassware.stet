// Ready-made vessels. Each is a profile: its right half, as pairs of a half width and a height.
import ./glass { Glass }
import ./grid { Point, point }

pub type Profile = List<(F64, F64)>

pub const bottle: Profile = [
  (0.0, 0.0), (10.0, 0.0), (14.0, 0.0), (14.0, 5.0), (14.0, 32.0),
  (14.0, 42.0), (5.0, 52.0), (4.0, 62.0), (4.0, 68.0),
]

pub const flute: Profile = [(0.0, 0.0), (3.0, 0.5), (8.5, 9.0), (9.5, 26.0), (8.0, 43.0)]
pub const tumbler: Profile = [(0.0, 0.0), (8.0, 0.0), (11.5, 0.0), (12.0, 5.0), (14.5, 42.0)]

pub const flask: Profile = [
  (0.0, 0.0), (12.0, 0.0), (20.0, 1.0), (24.0, 20.0), (20.0, 39.0), (4.5, 47.0), (4.0, 54.0),
  (4.0, 60.0),
]

pub const coupe: Profile = [(0.0, 0.0), (5.0, 0.0), (12.5, 2.0), (12.5, 12.0)]
pub const tank: Profile = [(0.0, 0.0), (28.0, 0.0), (35.0, 0.0), (35.0, 7.0), (35.0, 65.0)]
pub const bell: Profile = [(0.0, 0.0), (3.0, 0.0), (7.5, -1.5), (8.5, -10.0)]

// Stands a vessel on the table, with a stem if that has a height.
pub fn stand(edit glass: Glass, profile: Profile, x: F64, stem: F64 = 0.0) {
  foot = point(x, grid.table_top - 1.0)
  bowl = foot - point(0.0, stem)
  blow(edit glass, profile, bowl)
  if stem > 0.0 {
    glass.draw(bowl, foot)
    blow(edit glass, [(0.0, 0.0), (7.0, 0.0)], foot)
    blow(edit glass, [(0.0, 1.0), (2.0, 0.3), (7.0, 0.0)], foot)
  }
}

// Draws both halves of a vessel, with the middle of its bottom at `base`.
pub fn blow(edit glass: Glass, profile: Profile, base: Point) {
  curve = smoothed(profile.map(((width, height)) => point(width, -height)))
  for side in [point(-1.0, 1.0), point(1.0, 1.0)] {
    for k in 1..curve.size {
      glass.draw(base + curve[k - 1] * side, base + curve[k] * side)
    }
  }
}

// Draws a pipe along a path, boring through any wall that's in its way.
pub fn run_pipe(edit glass: Glass, path: [Point]) {
  curve = smoothed(path)
  for k in 1..curve.size {
    for part in 0..10 {
      glass.erase(curve[k - 1].mix(curve[k], F64(part) / 10.0), 1.2)
    }
  }

  for side in [-2.4, 2.4] {
    for k in 1..curve.size {
      glass.draw(beside(curve, k - 1, side), beside(curve, k, side))
    }
  }
}

fn beside(curve: [Point], k: Int, distance: F64) -> Point {
  heading = curve[min(k + 1, curve.size - 1)] - curve[max(k - 1, 0)]
  curve[k] + heading.normalize_or_zero().perpendicular() * distance
}

fn smoothed(path: [Point]) -> List<Point> { rounded(rounded(rounded(path))) }

// Cuts each corner off a path, and keeps its ends.
fn rounded(path: [Point]) -> List<Point> {
  var curve: List<Point> = [path[0]]
  for k in 1..path.size - 1 {
    curve.extend([path[k].mix(path[k - 1], 0.25), path[k].mix(path[k + 1], 0.25)])
  }

  curve.push(path[path.size - 1])
  curve
}
