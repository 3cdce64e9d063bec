import ./helpers { click, play, scratched_jar, trail_of }
import ./player { Player }

test "the chart is the trail's own, from its first step to its last, and marks where it broke free" {
  var player = Player(scratched_jar())
  click(edit player, :lens, 70.0, 68.5)
  player.apply(:follow)
  player.apply(:step)
  expect Chart.of(trail_of(player)).points == [point(0.0, 1.0)]
  expect Chart.of(trail_of(player)).story == "It hasn't broken free yet."

  play(edit player, 8)
  (trail, chart) = (trail_of(player), Chart.of(trail_of(player)))
  (last, peak) = (trail.gas.size - 1, F64(trail.gas[trail.gas.size - 1]))
  expect last > most_points and 60 <= chart.points.size <= most_points + 2
  for at in chart.points {
    expect at.y == F64(trail.gas[(at.x * F64(last)).round().to_int_clamped(0)]) / peak
  }

  expect chart.points[0].x == 0.0 and chart.points.last() == point(1.0, 1.0)
  expect chart.freed is some(at)
    and chart.points.has(at)
    and at.x == F64(trail.freed else 0) / F64(last)
  expect chart.seconds.is_near(F64(last) / 60.0, 1e-9)
    and chart.story.contains("burst with {chart.gas}")
}
