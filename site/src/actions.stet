// What Undo needs, to take back one press of a tool.
import ./glass { Glass }
import ./scratches { Scratch }
import ./world { World }

// It has the glass and the scratches as they were when the press came down. Actions are taken back
// from the last to the first, so all that's different about those by then is this one's doing.
pub type Action { glass: Glass, scratches: List<Scratch> }

pub fn Action.new(world: World) -> Action {
  Action { glass: world.glass, scratches: world.scratches.all }
}

// Whether the press has made or removed anything. No tool does both to scratches.
pub fn Action.has_changed(self, world: World) -> Bool {
  not world.glass.has_shape_of(@glass) or world.scratches.all.size != @scratches.size
}

pub fn Action.take_back(self, edit world: World) {
  world.glass.go_back_to(@glass)
  world.scratches.go_back_to(edit world.bubbles, @scratches)
}
