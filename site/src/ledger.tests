// Cell 0 is full of fresh sparkling water.
fn fresh_cell() -> Ledger {
  var ledger = Ledger()
  ledger.pour(0, laws.cell_of_water)
  ledger
}

test "water carries its share of the gas" {
  var ledger = fresh_cell()
  ledger.flow(0, 1, 2500)
  expect ledger.water[..2] == [7500, 2500]
  expect ledger.dissolved[..2] == [3_000_000, 1_000_000]
}

test "a cell takes no more than twice its fill, whether it's poured or flows there" {
  var ledger = fresh_cell()
  ledger.pour(1, 50_000)
  expect ledger.water[1] == 20_000 and ledger.poured == 30_000
  ledger.flow(1, 0, 15_000)
  expect ledger.water[..2] == [20_000, 10_000]
}

test "a bubble can take only what the water can't keep" {
  var ledger = fresh_cell()
  ledger.feed(7, 0, 9_000_000)
  expect ledger.bubbles[7] == 3_121_952 and ledger.dissolved[0] == 878_048
}

test "pressure and cold together stop a bubble that neither would stop alone" {
  var ledger = fresh_cell()
  (pressure, celsius, growth) = each((3000, 20, 50), (1000, 2, 50), (3000, 2, 0))
  ledger.set_pressure(0, pressure)
  ledger.set_temperature(celsius)
  ledger.feed(7, 0, 50)
  expect ledger.bubbles[7] == growth
}

test "a bubble dissolves again only under pressure" {
  var ledger = fresh_cell()
  ledger.feed(7, 0, 500)
  ledger.shrink(7, 0, 200)
  expect ledger.bubbles[7] == 500
  ledger.set_pressure(0, 6000)
  ledger.shrink(7, 0, 200)
  expect ledger.bubbles[7] == 300
}

test "gas passes from strong water to weak, whichever has more water" {
  var ledger = fresh_cell()
  ledger.pour(1, 1000)
  ledger.feed(7, 0, 2_200_000)
  (a, b) = each((0, 1), (1, 0))
  for _ in 0..1000 { _ = ledger.diffuse(a, b) }
  expect 200_000 <= ledger.dissolved[1] < 200_030
}

test "a surface gives off gas, and takes it back under pressure" {
  var ledger = fresh_cell()
  ledger.breathe(0, 1, 900)
  expect ledger.trapped[1] == 900
  ledger.set_pressure(0, 6000)
  ledger.breathe(0, 1, 5000)
  expect ledger.trapped[1] == 0 and ledger.dissolved[0] == ledger.charge()
}
