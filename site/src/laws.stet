// The two laws of chemistry that the world runs on, in whole numbers.

// This much water fills a cell.
pub const cell_of_water = 10_000

// This much gas fills a cell, at room temperature and the pressure of the open air.
pub const cell_of_gas = 1_000_000

// Pressures are in millibars, counted from a vacuum.
pub const open_air = 1000
pub const max_pressure = 12_000
pub type Pressure = Int where open_air <= it <= max_pressure

pub const room_temperature = 20
pub type Celsius = Int where 0 <= it <= 40

// Henry's law: the most gas that this much water can keep dissolved. In the open air that's 1.7
// times its own volume at 0 °C and 0.9 times at 20 °C, as it is for carbon dioxide.
pub fn capacity(water: Size, pressure: Pressure, celsius: Celsius) -> Int {
  water * pressure * 36 / (10 * (21 + celsius))
}

test capacity {
  cell_of_water, open_air, 0  => 1_714_285
  cell_of_water, open_air, 20 => 878_048
  cell_of_water, 3000, 20     => 2_634_146
  0, max_pressure, 0          => 0
}

pub proof fn pressure_holds_gas_in(water: Size, low: Pressure, high: Pressure, celsius: Celsius) {
  claim if low <= high {
    capacity(water, low, celsius) <= capacity(water, high, celsius)
  }
}

pub proof fn cold_holds_gas_in(water: Size, pressure: Pressure, cold: Celsius, warm: Celsius) {
  claim if cold <= warm {
    capacity(water, pressure, warm) <= capacity(water, pressure, cold)
  }
}

// The gas law: the pressure in a closed space, where `room` is measured as water is. There's no
// suction in this world, so it's never less than the open air's.
pub fn pressure_of(gas: Size, room: Size, celsius: Celsius) -> Pressure {
  claim if gas == 0 { result == open_air }

  millibars = gas * 10 * (273 + celsius) / (max(room, 1) * (273 + room_temperature))
  millibars.clamp(open_air, max_pressure)
}

test pressure_of {
  2 * cell_of_gas, cell_of_water, 20     => 2000
  5 * cell_of_gas, 4 * cell_of_water, 20 => 1250
  2 * cell_of_gas, cell_of_water, 0      => 1863
  0, cell_of_water, 20                   => open_air
  cell_of_gas, 0, 20                     => max_pressure
}

pub proof fn gas_builds_pressure(less: Size, more: Size, room: Size, celsius: Celsius) {
  claim if less <= more {
    pressure_of(less, room, celsius) <= pressure_of(more, room, celsius)
  }
}

// The gas law turned around: how much gas fills this much room.
pub fn gas_in(room: Size, pressure: Pressure, celsius: Celsius) -> Int {
  (room * pressure * (273 + room_temperature)).ceil_div(10 * (273 + celsius))
}

test gas_in {
  cell_of_water, 2000, 20 => 2_000_000
  cell_of_water, 2730, 0  => 2_930_000
}

// Both laws at once: the pressure at which this much water and room hold the gas between them.
pub fn balance(gas: Size, water: Size, room: Size, celsius: Celsius) -> Pressure {
  held = water * 36 * (273 + celsius) + room * (273 + room_temperature) * (21 + celsius)
  millibars = (gas * 10 * (21 + celsius) * (273 + celsius)).ceil_div(max(held, 1))
  millibars.clamp(open_air, max_pressure)
}

test "the balance agrees with both laws" (
  wet: u16,
  dry: u16,
  pressure: Pressure,
  celsius: Celsius,
) {
  (water, room) = (cell_of_water + Int(wet), Int(dry))
  gas = capacity(water, pressure, celsius) + gas_in(room, pressure, celsius)
  expect balance(gas - 1, water, room, celsius) == pressure
}

// How much plain air there is in a space that's open to the sky.
pub fn air_in(room: F64, celsius: Celsius) -> F64 {
  room * F64(cell_of_gas) * F64(273 + room_temperature) / F64(273 + celsius)
}
