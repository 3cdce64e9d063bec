import ./helpers { depth_at, run }
import ./laws
import ./readings { Tally }

test "the siphon fills its glass while the cap is tight, and not once it's off" {
  set_time_limit(4m)
  var world = Scene.siphon.lay()
  is_capped = each(true, false)
  if not is_capped { world.glass.tighten(0) }
  run(edit world, 15)
  expect (depth_at(world, 108) > 3.0) == is_capped
}

test "gas gathers under each bell" {
  set_time_limit(4m)
  var world = Scene.bells.lay()
  run(edit world, 20)
  for under in [point(55.0, 62.5), point(65.0, 42.5), point(90.0, 54.5)] {
    expect world.regions.around(grid.cell_at(under)).kind == :pocket
  }
}

test "the tap fills the cascade down to its lowest glass" {
  set_time_limit(4m)
  var world = Scene.cascade.lay()
  run(edit world, 30)
  expect world.survey.is_liquid(grid.cell_at(point(103.0, 79.0)))
}

test "the bells keep their gas when the tank is given a lid" {
  set_time_limit(4m)
  var world = Scene.bells.lay()
  run(edit world, 20)
  world.glass.draw(point(38.0, 23.0), point(108.0, 23.0))
  run(edit world, 5)
  for under in [point(55.0, 61.5), point(90.0, 53.5)] {
    pocket = world.regions.around(grid.cell_at(under))
    expect pocket.kind == :pocket and pocket.pressure > 1500
  }
}

test "the bells go on burping, for as long as bubbles gather in them" {
  set_time_limit(8m)
  var world = Scene.bells.lay(), burps = 0
  run(edit world, 30)
  for _ in 0..30 {
    before = world.ledger.trapped.sum()
    run(edit world, 1)
    if world.ledger.trapped.sum() < before - 2 * laws.cell_of_gas { burps += 1 }
  }

  expect burps >= 3
}

test "each scene that's left alone for 1,200 steps has the figures that were last recorded" {
  set_time_limit(4m)
  (scene, figures) = each(
    (Scene.still_life, [4711, 54, 0, 391, 5156]),
    (Scene.siphon, [2840, 56, 343, 151, 3390]),
    (Scene.bells, [6065, 24, 317, 82, 6488]),
    (Scene.cascade, [1236, 51, 0, 312, 1599]),
  )
  var world = scene.lay()
  run(edit world, 20)
  tally = Tally.of(world.ledger)
  expect [tally.dissolved, tally.bubbles, tally.trapped, tally.escaped, tally.charge] == figures
}
