// Ready-made tables to start from.
import ./caps
import ./glassware
import ./grid { point }
import ./water
import ./world { World }

pub fn still_life() -> World {
  var world = World {}
  glassware.stand(edit world.glass, glassware.flute, 38.0, stem: 17.0)
  glassware.stand(edit world.glass, glassware.bottle, 69.0)
  glassware.stand(edit world.glass, glassware.tumbler, 104.0)
  for level in [point(38.0, 32.0), point(69.0, 34.0), point(104.0, 51.0)] {
    water.fill_up_to(edit world.ledger, world.glass, level)
  }

  for at in [
    point(38.0, 67.5), point(43.0, 58.0), point(61.0, 84.5), point(69.5, 84.5), point(77.0, 72.0),
    point(110.0, 84.5),
  ] {
    world.scratches.add(world.glass, at)
  }

  for at in [point(98.0, 80.0), point(104.0, 70.0), point(112.0, 8.0)] {
    world.morsels.add(:raisin, at)
  }

  if caps.fit(world.glass, point(69.0, 18.5)) is some(cap) { world.glass.add_cap(cap) }
  world.glass.tighten(0)
  world
}
