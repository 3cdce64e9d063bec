// What Undo needs, to take back one press of a tool.
import ./glass { Glass }
import ./world { World }

// It has the glass as it was when the press came down. Actions are taken back from the last to the
// first, so all that's different by then is this one's doing.
pub type Action { glass: Glass }

pub fn Action.new(world: World) -> Action { Action { glass: world.glass } }

// Whether the press has made or removed anything.
pub fn Action.has_changed(self, world: World) -> Bool { not world.glass.has_shape_of(@glass) }

pub fn Action.take_back(self, edit world: World) { world.glass.go_back_to(@glass) }
