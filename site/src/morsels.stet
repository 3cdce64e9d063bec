// Things to drop in a drink. Each is covered in pits, and floats if they hold enough bubbles.
import math { tau }
import random { Rng }
import ./body { Body }
import ./bubbles { Bubbles }
import ./chambers { Chambers }
import ./currents { Currents }
import ./glass { Glass }
import ./grid { Point, point, tick }
import ./ledger { Ledger }
import ./pits { Pit }
import ./survey { Survey }

const max_morsels = 24
const pit_count = 12
const roll_seconds = 0.9

// A raisin's wrinkles hold on to large, slow bubbles. A mint's pores let go of tiny ones as fast as
// they form, until it has melted. `weight` is the area of bubbles that it takes to lift one, and
// `melt` is the radius that it loses in a second under water.
pub table Kind | radius: F64 | weight: F64 | grip: F64 | pace: F64 | melt: F64 {
  raisin       | 1.9         | 5.5         | 0.75      | 0.035     | 0.0
  mint         | 2.0         | 14.0        | 0.1       | 3.0       | 0.2
}

// Each has a higher `serial` than those that were dropped before it. `rolling` is the seconds left
// of its roll at the surface.
pub data Morsel {
  serial: Int,
  kind: Kind,
  body: Body,
  radius: F64,
  angle: F64,
  rolling: F64 = 0.0,
  pits: List<Pit>,
}

// The oldest come first.
pub type Morsels {
  pub readonly all: List<Morsel> = [],
  pub readonly next_serial: Int = 0,
  rng: Rng,
}

pub fn Morsels.new() -> Morsels { Morsels { rng: random.new(4) } }

// If there are too many, the oldest is taken away, and this returns it.
pub fn Morsels.add(edit self, edit bubbles: Bubbles, kind: Kind, at: Point) -> List<Morsel> {
  // One makes way only when there really are 24, and it's gone at once.
  claim if old @all.size < max_morsels { result.is_empty() }
  claim @all.size + result.size == old @all.size + 1

  pits = List.filled_by(pit_count, _ => Pit {
    grip: kind.grip * (1.0 + @rng.float() * 0.3),
    pace: kind.pace * (0.3 + @rng.float() * 1.4),
  })

  oldest = @all.get(@all.size - max_morsels)?.serial
  body = Body { at: at + grid.scatter(edit @rng, 0.05) }
  angle = @rng.float() * tau
  @all.push(Morsel { serial: @next_serial, kind, body, radius: kind.radius, angle, pits })
  @next_serial += 1
  @remove(edit bubbles, morsel => morsel.serial == oldest)
}

pub fn Morsels.remove_near(
  edit self,
  edit bubbles: Bubbles,
  at: Point,
  reach: F64,
) -> List<Morsel> {
  // What it takes is gone at once.
  claim @all.size + result.size == old @all.size

  @remove(edit bubbles, morsel => (morsel.body.at - at).length() < reach + morsel.radius)
}

// Returns them as they were, but for their bubbles, which stay in the drink.
fn Morsels.remove(edit self, edit bubbles: Bubbles, is_chosen: fn(Morsel) -> Bool) -> List<Morsel> {
  var removed = List<Morsel>(), kept = List<Morsel>()
  for morsel in @all {
    if is_chosen(morsel) { removed.push(morsel) } else { kept.push(morsel) }
  }

  @all = kept
  for edit morsel in removed {
    for edit pit in morsel.pits { pit.let_go(edit bubbles) }
  }

  removed
}

// Removes those that were dropped from this serial on.
pub fn Morsels.take_back_from(edit self, edit bubbles: Bubbles, serial: Int) {
  _ = @remove(edit bubbles, morsel => morsel.serial >= serial)
}

// Returns one that was removed.
pub fn Morsels.put_back(edit self, was: Morsel) {
  place = @all.count(morsel => morsel.serial < was.serial)
  @all.insert(place, Morsel { ..was, pits: was.pits.map(pit => pit.emptied()) })
}

pub fn Morsels.make_way(edit self, edit ledger: Ledger, glass: Glass, before: Chambers) {
  for edit morsel in @all {
    _ = morsel.body.make_way(glass, before)
    for edit pit in morsel.pits { pit.make_way(edit ledger, glass, before) }
  }
}

pub fn Morsels.move(edit self, glass: Glass, survey: Survey, currents: Currents) {
  discs = @all.map(morsel => (morsel.body.at, morsel.radius))
  for edit morsel in @all {
    for (at, radius) in discs { morsel.make_room_for(at, radius) }
    morsel.move(glass, survey, currents)
  }
}

pub fn Morsels.fizz(
  edit self,
  edit ledger: Ledger,
  edit bubbles: Bubbles,
  glass: Glass,
  survey: Survey,
  chambers: Chambers,
) {
  for edit morsel in @all {
    if morsel.kind == :mint and survey.is_liquid(morsel.body.cell()) {
      shed_grains(edit bubbles, edit @rng, morsel.body.at)
    }

    for k in 0..pit_count {
      (at, is_wet) = (morsel.place_of_pit(k), morsel.is_pit_wet(k, glass, survey))
      morsel.pits[k].stay_inside(edit bubbles, chambers, at)
      morsel.pits[k].step(edit ledger, edit bubbles, at, is_wet)
    }
  }

  @all.retain(morsel => not morsel.is_gone())
}

// A melting mint throws off grains of sugar, and each starts a bubble.
fn shed_grains(edit bubbles: Bubbles, edit rng: Rng, at: Point) {
  for _ in 0..20 {
    var grain = bubbles.seed(at) else return
    grain.body.velocity = point(rng.normal(), rng.normal()) * 160.0
    bubbles.release(grain)
  }
}

fn Morsel.is_gone(self) -> Bool { @radius < 0.6 or not 0.0 <= @body.at.x <= F64(grid.columns) }

// Turning by this much each time spreads the pits evenly, from the face out to the rim.
const golden_angle = 2.4

fn Morsel.place_of_pit(self, k: Int) -> Point {
  angle = @angle + F64(k) * golden_angle
  @body.at + point(angle.cos(), angle.sin()) * (@radius * min(0.45 + F64(k) * 0.13, 1.0))
}

pub fn Morsel.has_pit_in(self, cell: grid.Cell) -> Bool {
  for k in 0..pit_count {
    if grid.cell_at(@place_of_pit(k)) == cell { return true }
  }

  false
}

// A roll brings each pit through the surface in turn, even those that face the viewer.
fn Morsel.is_pit_wet(self, k: Int, glass: Glass, survey: Survey) -> Bool {
  // One that's wedged may overlap a wall, but the water beyond that never wets it.
  claim if result { Body { at: @place_of_pit(k) }.is_on_same_side(@body, glass) }

  at = @place_of_pit(k)
  is_rolled_out = 0.0 < @rolling < roll_seconds * F64(k) / F64(pit_count)
  not @is_gone()
    and not is_rolled_out
    and survey.is_liquid(grid.cell_at(at))
    and @body.can_reach(glass, at)
}

fn Morsel.make_room_for(edit self, at: Point, radius: F64) {
  overlap = @radius + radius - (@body.at - at).length()
  if overlap > 0.0 {
    @body.velocity += (@body.at - at).normalize_or_zero() * overlap
  }
}

fn Morsel.move(edit self, glass: Glass, survey: Survey, currents: Currents) {
  claim @body.is_on_same_side(old @body, glass)

  depth = survey.depth_at(@body.at)
  wetness = (0.5 + depth / (2.0 * max(@radius, 1.0))).clamp(0.0, 1.0)
  spare_lift = @pits.sum(pit => pit.bubble?.area() else 0.0) - @kind.weight

  // One that floats up loses the bubbles on its top, which rolls it over to lose the rest.
  @rolling = max(@rolling - tick, 0.0)
  if wetness < 1.0 and spare_lift > 0.0 and @rolling == 0.0 { @rolling = roll_seconds }
  rise = if @rolling > 0.0 { 4.0 } else { spare_lift * 2.8 }

  in_water = currents.at(@body.at) - point(0.0, rise)
  @body.velocity = @body.velocity.mix(in_water, wetness * 0.12)
  @body.velocity.y += grid.gravity * tick * (1.0 - wetness)

  // It keeps a little way off the glass, so that the pits on that side stay wet.
  if @body.advance(glass, @radius + wetness * 0.3) is not none { @body.velocity.x *= 0.92 }
  @angle += (@body.velocity.x * 0.3 + @body.velocity.y * 0.04 + @rolling * 7.0) * tick
  @radius -= @kind.melt * wetness * tick
}
