// What the lens reads in the cell at its center.
import ./grid { Cell }
import ./readings { Gauge }
import ./world { World }

// A spot is `unsettled` if the world hasn't stepped since its wall was taken away.
pub type Spot =
  | water(Gauge, Story)
  | open_air(bars: F64)
  | trapped_gas(bars: F64)
  | glass
  | cap
  | tabletop
  | unsettled

pub table Story | sentence: Str {
  growing       | "A bubble is growing, because this water holds more gas than it can keep."
  dissolving    | "A bubble is dissolving, because this water can keep more gas than it holds."
  ready         | "This water has gas to spare, and a place for a bubble to grow."
  smooth        | "This water has gas to spare, but a bubble has nowhere to start."
  barely        | "This water has a trace of gas to spare, but a bubble has nowhere to start."
  keeping       | "This water is keeping its gas, because it holds no more than it can keep."
}

pub fn Spot.of(world: World, cell: Cell) -> Spot {
  if grid.is_table(cell) { return :tabletop }
  if world.glass.is_glass(cell) { return :glass }
  if world.glass.is_solid(cell) { return :cap }
  if not world.regions.has(cell) { return :unsettled }

  gauge = Gauge.of_cells(world.ledger, [cell], world.ledger.pressure[cell])
  match world.regions.around(cell).kind {
    :sky => :open_air(gauge.bars)
    :pocket => :trapped_gas(gauge.bars)
    :drink => :water(gauge, story_of(world, cell, gauge))
  }
}

fn story_of(world: World, cell: Cell, gauge: Gauge) -> Story {
  bubbles = world.all_bubbles().filter(bubble => bubble.body.cell() == cell)
  if bubbles.any(bubble => bubble.gain > 0) { return :growing }
  if bubbles.any(bubble => bubble.gain < 0) { return :dissolving }
  if world.ledger.excess(cell) <= 0 { return :keeping }
  if not bubbles.is_empty() or has_pit(world, cell) { return :ready }

  // The figures are shown to a tenth, so they may look the same.
  if gauge.holds - gauge.can_keep < 0.1 { :barely } else { :smooth }
}

fn has_pit(world: World, cell: Cell) -> Bool {
  world.scratches.all.any(scratch => grid.cell_at(scratch.at) == cell)
    or world.morsels.all.any(morsel => morsel.has_pit_in(cell))
}

pub fn Spot.sentence(self) -> Str {
  match self {
    :water(_, story) => story.sentence
    :open_air(_) => "This is open air."
    :trapped_gas(_) => "This is trapped gas."
    :glass => "This is glass."
    :cap => "This is a cap."
    :tabletop => "This is the table."
    :unsettled => "The water and gas will answer at the next step."
  }
}

// Reads all of the drink that a cell is in, however small that is.
pub fn drink_at(world: World, cell: Cell) -> Gauge? {
  if Spot.of(world, cell) is not :water(_, _) { return none }
  drink = world.regions.around(cell)
  Gauge.of_cells(world.ledger, world.regions.cells_of(drink), drink.pressure)
}
