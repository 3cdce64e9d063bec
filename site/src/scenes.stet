// Ready-made tables to start from.
import ./caps
import ./glassware { blow, stand }
import ./grid { point }
import ./tools { Tool }
import ./water
import ./world { World }

pub table Scene | label: Str     | tool: Tool {
  still_life    | "Still life"   | :scratch
  siphon        | "Soda siphon"  | :mint
  bells         | "Diving bells" | :scratch
  cascade       | "Cascade"      | :raisin
  blank         | "Empty table"  | :mirror
}

pub table caption_of(scene: Scene) -> Str {
  :still_life => "Try the lens on a scratch. Tighten the cap, wait for the hush, then pop it."
  :siphon     => "Trapped gas pushes the drink up the pipe. Loosen the cap to stop it."
  :bells      => "Bubbles gather under each bell until it burps."
  :cascade    => "Every splash shakes out a little gas."
  :blank      => "Draw a bottle, scratch it, fill it and cap it."
}

pub fn Scene.lay(self) -> World {
  var world = World {}
  match self {
    :still_life => lay_still_life(edit world)
    :siphon => lay_siphon(edit world)
    :bells => lay_bells(edit world)
    :cascade => lay_cascade(edit world)
    :blank => {}
  }

  world
}

fn lay_still_life(edit world: World) {
  stand(edit world.glass, glassware.flute, 38.0, stem: 17.0)
  fill(edit world, 38.0, 32.0)
  scratch(edit world, [(38.0, 67.5), (43.0, 58.0)])

  stand(edit world.glass, glassware.bottle, 69.0)
  fill(edit world, 69.0, 34.0)
  scratch(edit world, [(61.0, 84.5), (69.5, 84.5), (77.0, 72.0)])
  cap(edit world, 69.0, 18.5)
  world.glass.tighten(0)

  stand(edit world.glass, glassware.tumbler, 104.0)
  fill(edit world, 104.0, 51.0)
  scratch(edit world, [(110.0, 84.5)])
  for at in [point(98.0, 80.0), point(104.0, 70.0), point(112.0, 8.0)] {
    world.drop_in(:raisin, at)
  }
}

fn lay_siphon(edit world: World) {
  stand(edit world.glass, glassware.flask, 52.0)
  pipe = [(64.0, 81.0), (64.0, 40.0), (64.0, 22.0), (82.0, 20.0), (100.0, 22.0), (101.0, 36.0)]
  glassware.run_pipe(edit world.glass, pipe.map(((x, y)) => point(x, y)))
  fill(edit world, 52.0, 38.0)
  for k in 0..9 {
    scratch(edit world, [(35.0 + F64(k) * 2.8, 77.0 + F64(k % 2) * 6.5)])
  }

  cap(edit world, 52.0, 26.5)

  stand(edit world.glass, glassware.tumbler, 103.0)
  scratch(edit world, [(97.0, 84.5), (110.0, 84.5)])
  world.drop_in(:raisin, point(106.0, 80.0))
}

fn lay_bells(edit world: World) {
  stand(edit world.glass, glassware.tank, 73.0)
  for top in [point(55.0, 60.0), point(65.0, 40.0), point(90.0, 52.0)] {
    blow(edit world.glass, glassware.bell, top)
  }

  fill(edit world, 73.0, 35.0)
  scratch(edit world, [51.0, 55.0, 59.0, 67.0, 70.0, 87.0, 90.0, 93.0].map(x => (x, 84.5)))
  world.drop_in(:raisin, point(78.0, 60.0))
}

fn lay_cascade(edit world: World) {
  for k in 0..4 {
    (x, stem) = (43.0 + F64(k) * 20.0, 52.0 - F64(k) * 16.0)
    bottom = grid.table_top - 1.0 - stem
    stand(edit world.glass, glassware.coupe, x, stem: stem)
    scratch(edit world, [(x - 6.0, bottom - 2.5), (x + 6.0, bottom - 2.5)])

    // A chip in the rim makes each glass spill toward the next.
    world.glass.erase(point(x + 12.5, bottom - 12.0), 3.2)
  }

  world.tap = point(41.0, 1.0)
}

fn fill(edit world: World, x: F64, y: F64) {
  water.fill_up_to(edit world.ledger, world.glass, point(x, y))
}

fn scratch(edit world: World, places: [(F64, F64)]) {
  for (x, y) in places { world.scratches.add(world.glass, point(x, y)) }
}

fn cap(edit world: World, x: F64, y: F64) {
  world.glass.add_cap(caps.fit(world.glass, point(x, y)) else panic("there's no neck to cap"))
}
