// Everything on the table.
import ./glass { Glass }
import ./glassware
import ./grid

pub data World { glass: Glass = Glass(), time: F64 = 0.0 }

pub fn World.new() -> World {
  var world = World {}
  glassware.stand(edit world.glass, glassware.flute, 38.0, stem: 17.0)
  glassware.stand(edit world.glass, glassware.bottle, 69.0)
  glassware.stand(edit world.glass, glassware.tumbler, 104.0)
  world
}

pub fn World.step(edit self) { @time += grid.tick }
