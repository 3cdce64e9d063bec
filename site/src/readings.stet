// The figures that the page shows.
import ./grid { Cell }
import ./laws
import ./ledger { Ledger }
import ./regions { Regions }

// A cell is half a milliliter, which makes the bottle about half a liter.
const milliliter = 2 * laws.cell_of_gas

// A bubble's gas, measured as the meter's is.
pub fn in_microliters(gas: Size) -> Text {
  amount = F64(gas) * 1000.0 / F64(milliliter)
  "{if amount < 9.95 { amount.to_fixed(1) } else { amount.round().to_int_clamped(0).with_commas() }} µL"
}

test in_microliters {
  0          => "0.0 µL"
  2600       => "1.3 µL"
  379_200    => "190 µL"
  milliliter => "1,000 µL"
}

// In milliliters, as the gas would be in the open air.
pub data Tally {
  dissolved: Int = 0,
  bubbles: Int = 0,
  trapped: Int = 0,
  escaped: Int = 0,
  charge: Int = 0,
}

// Rounding the running totals, and not the parts, keeps the figures adding up.
pub fn Tally.of(ledger: Ledger) -> Tally {
  claim result.dissolved + result.bubbles + result.trapped + result.escaped == result.charge
  claim is_close(result.dissolved, ledger.dissolved.sum())
  claim is_close(result.bubbles, ledger.bubbles.sum())
  claim is_close(result.trapped, ledger.trapped.sum())
  claim is_close(result.escaped, ledger.escaped)

  in_air = ledger.escaped + ledger.trapped.sum()
  out_of_water = in_air + ledger.bubbles.sum()
  everywhere = out_of_water + ledger.dissolved.sum()
  Tally {
    escaped: ledger.escaped / milliliter,
    trapped: in_air / milliliter - ledger.escaped / milliliter,
    bubbles: out_of_water / milliliter - in_air / milliliter,
    dissolved: everywhere / milliliter - out_of_water / milliliter,
    charge: ledger.charge() / milliliter,
  }
}

spec fn is_close(figure: Int, gas: Int) -> Bool {
  -milliliter < figure * milliliter - gas < milliliter
}

// The state of one drink. `holds` and `can_keep` are volumes of gas for each volume of water.
pub data Gauge { bars: F64, holds: F64, can_keep: F64 }

// Reads the drink that's under the most pressure, or the largest of several. Puddles don't count.
pub fn Gauge.of(ledger: Ledger, regions: Regions) -> Gauge? {
  drinks = regions.all.filter(region => region.kind == :drink and region.size() >= 20)
  drink = try drinks.max_by(region => (region.pressure, region.size()))
  Gauge.of_cells(ledger, regions.cells_of(drink), drink.pressure)
}

pub fn Gauge.of_cells(ledger: Ledger, cells: [Cell], pressure: laws.Pressure) -> Gauge {
  water = cells.sum(cell => ledger.water[cell])
  gas = cells.sum(cell => ledger.dissolved[cell])
  volume = F64(max(water, 1) * laws.cell_of_gas / laws.cell_of_water)
  Gauge {
    bars: F64(pressure) / 1000.0,
    holds: F64(gas) / volume,
    can_keep: F64(laws.capacity(water, pressure, ledger.celsius)) / volume,
  }
}

pub fn Gauge.verdict(self) -> Str {
  if @holds > @can_keep + 0.15 {
    "It holds more than it can keep, so bubbles grow."
  } else if @holds < @can_keep - 0.05 {
    "It could keep more, so bubbles dissolve."
  } else if @bars > 1.2 {
    "The pressure has all but stilled it."
  } else {
    "It has gone flat. Pour some more."
  }
}

expect Gauge { bars: 1.0, holds: 4.0, can_keep: 0.9 }.verdict().contains("grow")
expect Gauge { bars: 1.0, holds: 1.0, can_keep: 0.9 }.verdict().contains("flat")
expect Gauge { bars: 4.0, holds: 3.6, can_keep: 3.5 }.verdict().contains("stilled")
expect Gauge { bars: 4.0, holds: 3.6, can_keep: 6.8 }.verdict().contains("dissolve")
