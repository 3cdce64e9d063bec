// How fast the liquid moves. Speeds are kept on the faces between cells, and each step finds the
// pressure that stops the liquid from being squeezed.
import ./grid { Cell, Point, columns, gravity, point, tick }
import ./overhangs
import ./pressures
import ./regions { Region, Regions }
import ./solver { Solver }
import ./survey { Survey }

// Water can't be carried more than a cell in one tick.
const top_speed = 58.0

// How quickly a cell that's too full, or short of water, is put right, as a share each second.
const recovery = 8.0

// A cell under glass is filled only this much as quickly. Where the level runs in under a slope, a
// jerk starts a ripple that drains it again.
const haste_under_glass = 0.1

// In each tick, a speed is blended this much with those around it, and loses this much to the
// glass.
const viscosity = 0.02
const friction = 0.005

// The height of water that one atmosphere holds up. A real one's ten meters would empty a siphon
// too quickly to see.
const lift_of_an_atmosphere = 70.0

// The liquid gives very slightly, or a sealed vessel that's overfull would have no solution.
const give = 1e-6

// `across` is the speed through each cell's left face, and `down` the speed through its top.
// `head` is the pressure less the weight of the water above, so it's level in still water, and the
// last step's is a good first guess at this one's. It's zero outside the liquid.
pub type Currents {
  pub readonly across: List<F64> = grid.zeros(),
  pub readonly down: List<F64> = grid.zeros(),
  head: List<F64> = grid.zeros(),
  solver: Solver = Solver(),
}

pub fn Currents.new() -> Currents { Currents {} }

pub fn Currents.at(self, at: Point) -> Point {
  point(grid.sample(@across, at.x + 0.5, at.y), grid.sample(@down, at.x, at.y + 0.5))
}

// Brings a cell's velocity part of the way to another. The cell mustn't be on an edge.
pub fn Currents.drag(edit self, cell: Cell, toward: Point, part: F64) {
  for face in [cell, cell + 1] { @across[face] = grid.mix(@across[face], toward.x, part) }
  for face in [cell, cell + columns] { @down[face] = grid.mix(@down[face], toward.y, part) }
}

// How sharply the current changes across a cell that isn't on an edge.
pub fn Currents.shear(self, cell: Cell) -> F64 {
  (@down[cell + 1] - @down[cell] - @across[cell + 1] + @across[cell + 1 - columns]).abs()
}

// Frothy water rises, which is how a string of bubbles stirs a glass.
pub fn Currents.buoy(edit self, survey: Survey, froth: [F64]) {
  for cell in survey.liquid {
    @down[cell] -= gravity * 0.4 * tick * froth[cell] / (1.0 + froth[cell])
  }
}

pub fn Currents.step(edit self, survey: Survey, regions: Regions, under_glass: [Region]) {
  @carry_along(survey)
  overhangs.calm(edit self, survey, regions, under_glass)
  @solve_head(survey, regions)
  @accelerate(survey, regions)
}

// Each open face of the liquid takes the speed from upstream of it, and all the others stop.
fn Currents.carry_along(edit self, survey: Survey) {
  var across = grid.zeros(), down = grid.zeros()
  for cell in survey.liquid {
    (right, below) = (cell + 1, cell + columns)
    if not survey.is_solid(cell - 1) { across[cell] = @next_across(cell) }
    if not survey.is_solid(cell - columns) { down[cell] = @next_down(cell) }
    if survey.is_air(right) { across[right] = @next_across(right) }
    if survey.is_air(below) { down[below] = @next_down(below) }
  }

  (@across, @down) = (across, down)
}

fn Currents.next_across(self, face: Cell) -> F64 {
  down = (@down[face - 1] + @down[face] + @down[face + columns - 1] + @down[face + columns]) / 4.0
  from_upstream(@across, face, @across[face], down)
}

fn Currents.next_down(self, face: Cell) -> F64 {
  above = face - columns
  across = (@across[above] + @across[above + 1] + @across[face] + @across[face + 1]) / 4.0
  from_upstream(@down, face, across, @down[face])
}

fn from_upstream(speeds: [F64], face: Cell, across: F64, down: F64) -> F64 {
  here = grid.center_of(face)
  upstream = grid.sample(speeds, here.x - across * tick, here.y - down * tick)
  grid.mix(upstream, grid.sum_around(speeds, face) / 4.0, viscosity) * (1.0 - friction)
}

fn Currents.solve_head(edit self, survey: Survey, regions: Regions) {
  var head = grid.zeros()
  @solver.clear()
  for cell in survey.liquid {
    head[cell] = if @head[cell] == 0.0 { -gravity * grid.center_of(cell).y } else { @head[cell] }
    @add_equation(survey, regions, cell)
  }

  @solver.solve(survey.liquid, edit head)
  @head = head
}

// The head has to push as much out of the cell as flows in, and any surplus too.
fn Currents.add_equation(edit self, survey: Survey, regions: Regions, cell: Cell) {
  var known = 0.0, weight = give, has_surface = false
  for other in grid.neighbors(cell) {
    if survey.is_liquid(other) { weight += 1.0 }
    if survey.is_air(other) {
      surface = surface_between(survey, regions, cell, other)
      known += surface.head * surface.nearness
      weight += surface.nearness
      has_surface = true
    }
  }

  outflow = @across[cell + 1] - @across[cell] + @down[cell + columns] - @down[cell]
  known += (surplus_in(survey, cell, has_surface) * recovery - outflow) / tick
  @solver.add_equation(cell, weight, known)
}

// The water that a cell has to be rid of, which is negative if it has to be filled. One with a
// surface may stay part full, unless it's under glass, where there's no level for it to keep.
inline fn surplus_in(survey: Survey, cell: Cell, has_surface: Bool) -> F64 {
  surplus = survey.fill[cell] - 1.0
  if surplus >= 0.0 { return min(surplus, 1.0) }
  if survey.is_solid(cell - columns) { return surplus * haste_under_glass }
  if has_surface { 0.0 } else { surplus }
}

// `nearness` is one over the distance from the liquid cell's center.
data Surface { head: F64, nearness: F64 }

// Placing the surface between two cells by how full they are lets waves be smaller than a cell.
fn surface_between(survey: Survey, regions: Regions, cell: Cell, air: Cell) -> Surface {
  // Air that's beside the liquid has the level of any that it lies on. Otherwise the two would
  // disagree, and no level that's part of the way up a row could be at rest.
  under = if (air - cell).abs() == 1 and survey.is_liquid(air + columns) {
    air + columns
  } else {
    cell
  }

  y = grid.mix(grid.center_of(under).y, grid.center_of(air).y, way_to_surface(survey, under, air))
  push = pressures.push_of(regions.around(air), regions.around(cell))
  head = gravity * (push * lift_of_an_atmosphere - y)
  Surface { head, nearness: 1.0 / max(way_to_surface(survey, cell, air), 0.2) }
}

fn way_to_surface(survey: Survey, cell: Cell, air: Cell) -> F64 {
  min(survey.fill[cell], 1.0) - 0.5 + min(survey.fill[air], 0.5)
}

fn Currents.accelerate(edit self, survey: Survey, regions: Regions) {
  for cell in survey.liquid {
    (right, below) = (cell + 1, cell + columns)
    @across[cell] = limited(@across[cell] - @push_toward(survey, regions, cell, cell - 1))
    @down[cell] = limited(@down[cell] - @push_toward(survey, regions, cell, cell - columns))
    if survey.is_air(right) {
      @across[right] = limited(@across[right] + @push_toward(survey, regions, cell, right))
    }

    if survey.is_air(below) {
      @down[below] = limited(@down[below] + @push_toward(survey, regions, cell, below))
    }
  }

  for cell in survey.liquid {
    for other in grid.neighbors(cell) {
      if survey.is_air(other) and not grid.is_edge(other) { @extend(survey, cell, other) }
    }
  }
}

fn limited(speed: F64) -> F64 { speed.clamp(-top_speed, top_speed) }

// The speed that one tick adds, from a cell of liquid toward its neighbor.
fn Currents.push_toward(self, survey: Survey, regions: Regions, cell: Cell, other: Cell) -> F64 {
  match survey.matter[other] {
    :solid => 0.0
    :liquid => (@head[cell] - @head[other]) * tick
    :air => {
      surface = surface_between(survey, regions, cell, other)
      (@head[cell] - surface.head) * surface.nearness * tick
    }
  }
}

// The little water in a cell of air moves along with the liquid beside it.
fn Currents.extend(edit self, survey: Survey, cell: Cell, air: Cell) {
  if survey.is_air(air - 1) { @across[air] = @across[cell] }
  if survey.is_air(air + 1) { @across[air + 1] = @across[cell + 1] }
  if survey.is_air(air - columns) { @down[air] = @down[cell] }
  if survey.is_air(air + columns) { @down[air + columns] = @down[cell + columns] }
}
