// All that's in a closed space, and the pressure that it comes to.
import ./laws { Celsius, Pressure }
import ./ledger { carbonation }

// `room` is the space that the water leaves, and `free` is all the gas that shares it, whether in
// bubbles or above the water. So neither changes when the water sloshes or a bubble bursts.
pub data Contents { water: Size, room: Size, dissolved: Size, free: Size }

// The pressure at which the water would neither give off gas nor take any in.
fn Contents.balance(self, celsius: Celsius) -> Pressure {
  laws.balance(@dissolved + @free, @water, @room, celsius)
}

// In less room than this, one tick's gas would throw the pressure from one extreme to the other. So
// any that's missing is made up with room that's already at the balance.
const least_room = 4 * laws.cell_of_water

// The gas law, except that the pressure doesn't rise past the balance. Gas that's squeezed so hard
// goes back into the water. It can still be left above it, as when the drink is chilled.
pub fn Contents.pressure(self, before: Pressure, celsius: Celsius) -> Pressure {
  claim result <= max(before, @balance(celsius))

  // Fresh water at 20 °C can't take the pressure past 5 bar, however little room there is.
  spec gas_in_room_at_5_bar = @room * 5 * laws.cell_of_gas / laws.cell_of_water
  claim if celsius == 20
      and before <= 5000
      and @dissolved + @free <= @water * carbonation + gas_in_room_at_5_bar {
    result <= 5000
  }

  balance = @balance(celsius)
  missing = max(least_room - @room, 0)
  gas = @free + laws.gas_in(missing, balance, celsius)
  min(laws.pressure_of(gas, @room + missing, celsius), max(before, balance))
}

// While gas is only leaving the water, at a steady temperature, the pressure never falls.
pub proof fn fizz_keeps_pressure(
  now: Contents,
  next: Contents,
  before: Pressure,
  celsius: Celsius,
) {
  require next.water == now.water and next.room == now.room
  require next.dissolved + next.free == now.dissolved + now.free and next.free >= now.free
  claim next.pressure(now.pressure(before, celsius), celsius) >= now.pressure(before, celsius)
}
