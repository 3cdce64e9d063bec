// A hundred cells of fresh water that have given off some gas. The room and that gas are in cells.
fn bottle(room: Size, free: Size) -> Contents {
  Contents {
    water: 100 * laws.cell_of_water,
    room: room * laws.cell_of_water,
    dissolved: (400 - free) * laws.cell_of_gas,
    free: free * laws.cell_of_gas,
  }
}

test "the pressure follows the gas law up to the balance, and down again if gas is lost" {
  expect bottle(10, 25).pressure(each(1000, 4000), 20) == 2500
  expect bottle(10, 60).pressure(4000, 20) == 4090
}

test "with no room, the pressure is just what holds the gas in" {
  expect bottle(0, each(0, 30)).pressure(1000, 20) == 4556
}

test "chilling leaves the pressure above the balance, until the water has taken the gas in" {
  expect bottle(10, 40).pressure(4000, 0) == 3726 and bottle(10, 40).balance(0) == 2196
}
