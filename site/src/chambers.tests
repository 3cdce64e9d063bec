import ./grid { point }
import ./helpers { capped_jar }

test "a jar is a chamber for as long as its cap is on, however loosely" {
  var glass = capped_jar().glass
  tightness = each(100, 5, 0)
  glass.tighten(tightness)
  sizes = Chambers(glass).all.map(chamber => chamber.cells.size)
  expect if tightness > 0 { sizes == [220] } else { sizes.is_empty() }
}

test "a loose cap leaves its own chamber leaky, and no other" {
  var glass = capped_jar().glass
  glass.draw(point(64.0, 60.0), point(76.0, 60.0))
  chambers = Chambers(glass)
  expect chambers.all.map(chamber => chamber.is_tight(glass)) == [true, true]
  glass.tighten(95)
  expect chambers.all.map(chamber => chamber.is_tight(glass)) == [false, true]
}
