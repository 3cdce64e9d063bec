// Plays a world for its viewer: it takes their touches, and steps at the pace that they've chosen.
import ./actions { Action }
import ./glass { Tightness }
import ./grid { Point, tick }
import ./laws { Celsius }
import ./lens { Lens }
import ./tools { Gesture, Tool }
import ./world { World }

// `rate` is the seconds of the world's time in each one on the clock.
pub table Pace | label: Str   | rate: F64 {
  full         | "Full speed" | 1.0
  slow         | "Slow"       | 0.1
  paused       | "Paused"     | 0.0
}

pub type Touch = press(Tool, Point) | move(Point) | lift | undo | step | follow | close_lens

// A press that's being held. One of the lens is a click until it strays from where it came down.
type Press = tool(Gesture) | lens_click(Point) | lens_drag

const most_actions = 20

// The other claims go by that name, so this holds them to what README.md promises.
claim most_actions == 20

// `cap_lift` is where the caps are drawn, and `unspent` is time that's too short for a step yet.
// `actions` has those that can be taken back, with the latest last.
pub type Player {
  pub readonly world: World,
  pub readonly cap_lift: F64 = 1.0,
  pub readonly lens: Lens? = none,
  press: Press? = none,
  actions: List<Action> = [],
  unspent: F64 = tick / 4.0,
}
  claim @actions.size <= most_actions

pub fn Player.new(take world: World) -> Player { Player { world } }

pub fn Player.set_conditions(edit self, celsius: Celsius, tightness: Tightness) {
  @world.thermostat = celsius
  @world.glass.tighten(tightness)
}

pub fn Player.apply(edit self, touch: Touch) {
  // Looking changes nothing.
  claim if touch is :press(:lens, _) | :follow | :close_lens { identical(@world, old @world) }
  claim if touch is :move(_) | :lift and old @press is not some(:tool(_)) {
    identical(@world, old @world)
  }

  claim if touch is :press(:lens, _) { @press is some(:lens_click(_) | :lens_drag) }

  // A press remembers the world as it was, and Undo brings back what the last action remembers.
  claim if touch is :press(tool, _) and tool != :lens {
    @press is some(:tool(held)) and held.action.matches(old @world)
  }

  claim if touch is :undo and old @press is none and old @actions.last() is some(last) {
    last.matches(@world) and identical(@actions, old @actions[..@actions.size - 1])
  }

  // A lift adds no action but its own press's, and only a press, a lift or Undo changes them at
  // all.
  claim if touch is :lift and not identical(@actions, old @actions) {
    old @press is some(:tool(held))
      and @actions.last() is some(last)
      and last.remembers_same_as(held.action)
  }

  claim touch is :press(_, _) | :lift | :undo or identical(@actions, old @actions)

  // Undo does nothing under a tool that's held, and never turns back time or moves a slider or the
  // lens.
  claim if touch is :undo and old @press is not none { identical(@world, old @world) }

  claim if touch is :undo {
    identical(@world.ledger, old @world.ledger)
      and (@world.ticks, @world.thermostat, @world.glass.tightness)
        == old (@world.ticks, @world.thermostat, @world.glass.tightness)
      and identical(@lens?.at, old @lens?.at)
  }

  match touch {
    :press(:lens, at) => {
      @end_press()
      @press = :lens_click(at)
      @aim_lens(at)
    }
    :press(tool, at) => {
      @end_press()
      @press = :tool(Gesture(edit @world, tool, at))
    }
    :move(to) => if edit @press is some(:tool(held)) {
      held.move(edit @world, to)
    } else {
      @aim_lens(to)
    }
    :lift => {
      if edit @press is some(:tool(held)) { held.finish(edit @world) }
      @end_press()
    }
    :undo => if @can_undo() { @actions.remove(@actions.size - 1).take_back(edit @world) }
    :step => @step()
    :follow => if edit @lens is some(open) { open.follow(@world) }
    :close_lens => @lens = none
  }

  if edit @lens is some(open) { open.find_scratch(@world) }
}

pub fn Player.can_undo(self) -> Bool { @press is none and not @actions.is_empty() }

// A press ends when it's lifted, or when a second finger comes down.
fn Player.end_press(edit self) {
  // One that changed something is remembered, along with as many before it as there's room for.
  claim if old @press is some(:tool(held)) and held.action.has_changed(@world) {
    identical(@actions, old @actions[max(@actions.size - (most_actions - 1), 0)..] + [held.action])
  } else {
    identical(@actions, old @actions)
  }

  some(:tool(held)) = @press.take() else return
  if not held.action.has_changed(@world) { return }
  if @actions.size == most_actions { _ = @actions.remove(0) }
  @actions.push(held.action)
}

fn Player.aim_lens(edit self, to: Point) {
  if @press is not some(:lens_click(_) | :lens_drag) { return }
  is_click = @press is some(:lens_click(start)) and (to - start).length() <= lens.snap
  if not is_click { @press = :lens_drag }
  @lens = Lens(@world, if is_click { lens.snapped(@world, to) } else { to })
}

// Lets some seconds pass on the clock. The pace only decides how many steps that makes.
pub fn Player.play(edit self, seconds: F64, pace: Pace) {
  claim if pace == :paused { identical(@world, old @world) }
  claim identical(@actions, old @actions)

  // A cap only glides at full speed, where it's at rest before anyone could click it again.
  if pace != :full { @cap_lift = @world.cap_lift() }
  if pace == :paused { return }

  // Steps are all the same length. A hidden tab gets no frames, and mustn't make up for them.
  @unspent = min(@unspent + seconds * pace.rate, 2.25 * tick)
  while @unspent >= tick {
    @step()
    @unspent -= tick
  }
}

fn Player.step(edit self) {
  // No step takes the lens off the bubble that it follows.
  claim if old @lens?.trail is some(was) { @lens?.trail?.serial == was.serial }

  if edit @press is some(:tool(held)) { held.hold(edit @world) }
  @world.step()
  if edit @lens is some(open) { open.watch(@world) }
  @cap_lift = grid.mix(@cap_lift, @world.cap_lift(), 0.25)
}
