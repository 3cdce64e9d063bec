// The life of one bubble, from when the lens takes it up.
import ./bubbles { Bubble }
import ./grid { Point }
import ./world { World }

pub type Fate = burst | dissolved

// `gas` has what the bubble held at each step, and `freed` is the place in that list where it broke
// free. It has none if the bubble was free already.
pub type Trail {
  pub readonly serial: Int,
  pub readonly at: Point,
  pub readonly gas: List<Size>,
  pub readonly is_held: Bool,
  pub readonly freed: Size? = none,
  pub readonly fate: Fate? = none,
} where gas.size > 0
  // It never slips to another bubble, and nothing is added once its own has gone.
  claim every method { @serial == old @serial }
  claim every method {
    if old @fate is not none { identical(self, old self) }
  }

pub fn Trail.new(world: World, bubble: Bubble) -> Trail {
  claim result.serial == bubble.serial and result.gas == [world.ledger.bubbles[bubble.id]]

  Trail {
    serial: bubble.serial,
    at: bubble.body.at,
    gas: [world.ledger.bubbles[bubble.id]],
    is_held: is_held(world, bubble.serial),
  }
}

// For a bubble that was born and let go in the one step.
pub fn Trail.of_freed(world: World, serial: Int) -> Trail {
  Trail { ..Trail(world, find(world, serial)), freed: 0 }
}

fn is_held(world: World, serial: Int) -> Bool {
  world.held_bubbles().any(bubble => bubble.serial == serial)
}

fn find(world: World, serial: Int) -> Bubble {
  claim result.serial == serial

  (world.all_bubbles() + world.bubbles.gone).first_where(bubble => bubble.serial == serial)
    else panic("a bubble should be in the world, or have just gone from it")
}

// It has to be shown every step, once.
pub fn Trail.watch(edit self, world: World) {
  if @fate is not none { return }
  bubble = find(world, @serial)

  // The id of one that's gone may be another's by now.
  is_gone = world.bubbles.gone.any(other => other.serial == @serial)
  gas = if is_gone { 0 } else { world.ledger.bubbles[bubble.id] }
  @at = bubble.body.at
  @gas.push(bubble.burst_with else gas)
  if bubble.burst_with is not none {
    @fate = :burst
  } else if gas == 0 {
    @fate = :dissolved
  } else if @is_held and not is_held(world, @serial) {
    (@is_held, @freed) = (false, @gas.size - 1)
  }
}
