// What the viewer can do with the pointer.
import ./actions { Action }
import ./caps
import ./glass
import ./grid { Point, point }
import ./world { World }

pub table Tool | label: Str | hint: Str {
  scratch      | "Scratch"  | "Scratch the glass under the water. Each nick starts a string of bubbles."
  pour         | "Pour"     | "Hold to pour sparkling water. From higher up, it foams more."
  raisin       | "Raisin"   | "Click to drop a raisin. It gathers bubbles until they lift it."
  mint         | "Mint"     | "Click to drop a mint. Its pores are like a thousand scratches."
  stir         | "Stir"     | "Drag through the water to stir it."
  draw         | "Draw"     | "Draw glass of any shape. Give it a bottom, or it will leak."
  mirror       | "Mirror"   | "Start at the middle of a bottle's bottom and draw one side. The other follows."
  cap          | "Cap"      | "Click in a neck to fit a cap. Click a cap to pop it off, or to put it back."
  erase        | "Erase"    | "Rub out glass and scratches. Try a small hole."
  lens         | "Lens"     | "Click or drag to look closely. Try a scratch, and follow its bubble."
}

const pour_rate = 130
const spoon_radius = 3.0
const eraser_radius = 1.2
const cap_reach = 3.0

// The pen trails the pointer by this much, which steadies a shaky line.
const pen_slack = 1.5

// One press of the pointer, from where it came down until it's lifted. The tool's `tip` follows the
// pointer, which is `at`.
pub type Gesture { tool: Tool, start: Point, tip: Point, at: Point, pub readonly action: Action }
  claim every method { @action.remembers_same_as(old @action) }

pub fn Gesture.new(edit world: World, chosen: Tool, at: Point) -> Gesture {
  claim result.action.matches(old world)

  // A cap is there to be clicked, so the tools that would do nothing useful to it give way.
  tool = if chosen is :scratch | :stir and is_on_cap(world, at) { Tool.cap } else { chosen }
  var gesture = Gesture { tool, start: at, tip: at, at, action: Action(world) }
  gesture.trace_to(edit world, at)
  gesture.click(edit world)
  gesture
}

// The work of the tools that act once.
fn Gesture.click(edit self, edit world: World) {
  match @tool {
    :cap if is_on_cap(world, @at) =>
      world.glass.tighten(if world.glass.are_caps_on() { 0 } else { glass.tight })
    :cap => if caps.fit(world.glass, @at) is some(cap) { world.glass.add_cap(cap) }
    :raisin => @action.keep(world.drop_in(:raisin, @at))
    :mint => @action.keep(world.drop_in(:mint, @at))
    :scratch | :pour | :stir | :draw | :mirror | :erase | :lens => {}
  }
}

fn is_on_cap(world: World, at: Point) -> Bool { not world.caps_near(at, cap_reach).is_empty() }

pub fn Gesture.move(edit self, edit world: World, to: Point) {
  @at = to
  if @tool is :stir | :pour { return }
  slack = if @tool is :draw | :mirror { pen_slack } else { 0.0 }
  while (to - @tip).length() >= slack + 1.0 {
    @trace_to(edit world, @tip + (to - @tip).normalize_or_zero())
  }
}

pub fn Gesture.finish(edit self, edit world: World) { @trace_to(edit world, @at) }

// The work of the tools that leave a mark along their path.
fn Gesture.trace_to(edit self, edit world: World, to: Point) {
  from = replace(edit @tip, to)
  match @tool {
    :scratch => world.scratches.add(world.glass, to)
    :draw => world.glass.draw(from, to)
    :mirror => {
      world.glass.draw(from, to)
      world.glass.draw(@mirrored(from), @mirrored(to))
    }
    :erase => @action.keep(world.erase(to, eraser_radius))
    :pour | :raisin | :mint | :stir | :cap | :lens => {}
  }
}

fn Gesture.mirrored(self, at: Point) -> Point { point(2.0 * @start.x - at.x, at.y) }

// One tick's work of the tools that act for as long as they're held.
pub fn Gesture.hold(edit self, edit world: World) {
  if @tool == :pour { world.pour(@at, pour_rate) }
  if @tool == :stir { @stir(edit world) }
}

fn Gesture.stir(edit self, edit world: World) {
  lead = @at - @tip
  @tip += lead * 0.3
  velocity = lead.normalize_or_zero() * min(lead.length() * 0.3 / grid.tick, 50.0)
  for cell in grid.cells_near(@tip, spoon_radius) {
    if world.survey.is_liquid(cell) { world.currents.drag(cell, velocity, 0.3) }
  }
}
