import ./grid { point }
import ./helpers { click, play, still_life }
import ./player { Player }

fn spot_at(player: Player, x: F64, y: F64) -> Spot {
  Spot.of(player.world, grid.cell_at(point(x, y)))
}

fn figures_of(gauge: Gauge) -> Text {
  [gauge.bars, gauge.holds, gauge.can_keep].map(figure => figure.to_fixed(1)).join(" ")
}

// The pressure, what it holds, what it can keep, and the story.
fn water_at(player: Player, x: F64, y: F64) -> Text {
  :water(gauge, story) = spot_at(player, x, y) else panic("that isn't water")
  "{figures_of(gauge)} {story.name}"
}

fn drink_of(player: Player, x: F64, y: F64) -> Gauge {
  drink_at(player.world, grid.cell_at(point(x, y))) else panic("that isn't a drink")
}

test "Still life at 10 seconds has spent water at a scratch, and nowhere to fizz in the tumbler" {
  set_time_limit(4m)
  player = still_life(10)
  expect water_at(player, 69.5, 84.8) == "1.0 3.4 0.9 growing"
  expect figures_of(drink_of(player, 69.5, 84.8)) == "1.0 3.8 0.9"
  expect water_at(player, 94.0, 75.0) == "1.0 4.0 0.9 smooth"
  expect spot_at(player, 20.0, 65.0) == :open_air(1.0) and spot_at(player, 55.0, 70.0) == :glass
  expect spot_at(player, -30.0, -9.0) == :open_air(1.0) and spot_at(player, 20.0, 95.0) == :tabletop
}

test "the capped bottle is at 4.2 bar and stilled, while the flute beside it fizzes" {
  set_time_limit(4m)
  player = still_life(40, tightness: 100)
  expect water_at(player, 65.0, 65.0) == "4.2 3.7 3.7 barely"
  expect spot_at(player, 69.0, 22.0) is :trapped_gas(bars) and bars.to_fixed(1) == "4.2"
  expect spot_at(player, 69.0, 18.5) == :cap
  expect drink_at(player.world, grid.cell_at(point(69.0, 22.0))) is none
  flute = drink_of(player, 35.0, 45.0)
  expect water_at(player, 35.0, 45.0).starts_with("1.0 ")
  expect flute.bars == 1.0 and flute.verdict().contains("bubbles grow")
}

test "a cap that's taken off in a pause lets the pressure go at the next step" {
  set_time_limit(4m)
  var player = still_life(40, tightness: 100)
  click(edit player, :scratch, 66.0, 55.0)
  player.set_conditions(20, 0)
  play(edit player, 5, :paused)
  expect water_at(player, 66.0, 55.0) == "4.2 3.7 3.7 ready"
  expect spot_at(player, 69.0, 18.5) == :unsettled
  player.apply(:step)
  expect water_at(player, 77.0, 72.0) == "1.0 3.7 0.9 growing"
  expect spot_at(player, 69.0, 18.5) == :open_air(1.0)
}

test "chilled water under a cap dissolves its bubble, and then keeps its gas" {
  set_time_limit(4m)
  var player = still_life(40, tightness: 100)
  player.set_conditions(0, 100)
  for _ in 0..20 { player.apply(:step) }
  expect water_at(player, 77.0, 72.0).ends_with("dissolving")
  play(edit player, 5)
  expect water_at(player, 77.0, 72.0).ends_with("keeping")
}

test "glass that's drawn or erased between steps is read at once, and so is a new scene" {
  var player = still_life(0)
  expect spot_at(player, 65.0, 65.0) == :unsettled
  player.apply(:step)
  click(edit player, :draw, 65.5, 65.5)
  click(edit player, :erase, 55.0, 70.0)
  expect spot_at(player, 65.0, 65.0) == :glass and spot_at(player, 55.0, 70.0) == :unsettled
  expect drink_at(player.world, grid.cell_at(point(65.0, 65.0))) is none
}

test "a raisin that's erased in a pause leaves no place for a bubble to grow" {
  var player = still_life(2)
  click(edit player, :raisin, 65.5, 45.5)
  click(edit player, :erase, 65.5, 45.5)
  expect spot_at(player, 65.5, 45.5).sentence()
    == "This water has gas to spare, but a bubble has nowhere to start."
}
