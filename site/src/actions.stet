// What Undo needs, to take back one press of a tool.
import ./glass { Glass }
import ./morsels { Morsel }
import ./scratches { Scratch }
import ./world { World }

// It has the glass and the scratches as they were when the press came down. Actions are taken back
// from the last to the first, so all that's different about those by then is this one's doing.
// Raisins and mints move and melt by themselves, so it has the serial that the next would get, and
// those that the press `removed`, each as it was just then.
pub type Action {
  glass: Glass,
  scratches: List<Scratch>,
  next_serial: Int,
  removed: List<Morsel> = [],
}

// Whether the world's glass, holes, caps and scratches are exactly as this remembers them.
pub spec fn Action.matches(self, world: World) -> Bool {
  world.glass.is_made_like(@glass) and scratches.are_alike(world.scratches.all, @scratches)
}

pub spec fn Action.remembers_same_as(self, other: Action) -> Bool {
  identical((@glass, @scratches), (other.glass, other.scratches))
}

pub fn Action.new(world: World) -> Action {
  claim result.matches(world)

  Action {
    glass: world.glass,
    scratches: world.scratches.all,
    next_serial: world.morsels.next_serial,
  }
}

pub fn Action.keep(edit self, removed: [Morsel]) { @removed.extend(removed) }

// Whether the press has made or removed anything. No tool does both to scratches.
pub fn Action.has_changed(self, world: World) -> Bool {
  not world.glass.has_shape_of(@glass)
    or world.scratches.all.size != @scratches.size
    or world.morsels.next_serial != @next_serial
    or not @removed.is_empty()
}

pub fn Action.take_back(self, edit world: World) {
  claim @matches(world)

  world.glass.go_back_to(@glass)
  world.scratches.go_back_to(edit world.bubbles, @scratches)
  world.morsels.take_back_from(edit world.bubbles, @next_serial)
  for morsel in @removed { world.morsels.put_back(morsel) }
}
