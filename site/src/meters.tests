// What the meters and a cap's dial read in the page.
import test_tabs { BrowserTab, TestColor, css, wait }
import ./page_helpers { color_at, open_world, point_at, press, skip, tally_on }

with test_tabs

test "the meters add up, and say why the drink fizzes" {
  set_time_limit(8m)
  tab = open_world()
  wait(1s)
  expect tab.texts(css(".tally dt"))
    == ["Dissolved", "In bubbles", "Trapped", "Escaped", "Total gas"]
  tally = tally_on(tab)
  expect tally[..4].sum() == tally[4]
  expect tally[0] > 4000 and tally[1] > 0 and tally[2] == 0 and tally[3] > 0
  expect tab.texts(css(".gauge dd")) == ["1.0 bar", "4.0 L per liter", "0.9 L per liter"]
  expect tab.is_visible("It holds more than it can keep, so bubbles grow.")
}

test "the meter gives the open tank 1.0 bar, though its bells have trapped gas" {
  set_time_limit(8m)
  tab = open_world()
  tab.click("Diving bells")
  wait(10s)
  figures = tab.texts(css(".gauge dd"))
  expect tally_on(tab)[2] > 100 and figures[0] == "1.0 bar" and figures[2] == "0.9 L per liter"
}

// The color of the bottle's dial, a little way from its center toward a pressure.
fn dial_at(tab: BrowserTab, bars: F64) -> TestColor {
  angle = (bars - 4.0) * 0.75
  color_at(tab, 69.0 + angle.sin() * 1.3, 12.4 - angle.cos() * 1.3)
}

test "a click on the cap screws it on, and gas glows under it until it's taken off" {
  set_time_limit(8m)
  tab = open_world()
  press(tab, "Scratch", 83.0, 16.0)
  skip(tab, 6s)
  cap = color_at(tab, 70.0, 18.0)
  expect cap.r > cap.g + 80 and tab.value("Tightness") == "100"
  expect tally_on(tab)[2] > 10 and tab.texts(css(".gauge dd"))[0] != "1.0 bar"

  // The dial's needle points to the pressure that the meter gives.
  bars = tab.texts(css(".gauge dd"))[0].replace(" bar", "").to_float() else panic("no reading")
  expect dial_at(tab, bars).b < dial_at(tab, bars + 2.0).b - 50

  amber = color_at(tab, 69.5, 22.5)
  expect amber.r > amber.b + 20
  tab.type("Tightness", "0")

  skip(tab, 500ms)
  smoke = color_at(tab, 69.0, 14.0)
  expect smoke.b > 2 * color_at(tab, 52.0, 14.0).b and smoke.r > smoke.g

  // The pop fills the neck with foam, which has to die down first.
  skip(tab, 6s)
  neck = color_at(tab, 69.5, 22.5)
  expect neck.r < neck.b and color_at(tab, 70.0, 18.0).r < 80
  expect tally_on(tab)[2] == 0
}

test "a bottle that's filled and capped is stilled, by the meter and by the dial" {
  set_time_limit(8m)
  tab = open_world()
  press(tab, "Pour", 69.0, 15.0)
  wait(2s)
  tab.pointer_up()
  wait(3s)
  tab.type("Tightness", "100")
  skip(tab, 30s)
  expect tab.texts(css(".gauge dd")) == ["4.2 bar", "3.7 L per liter", "3.7 L per liter"]
  expect tab.is_visible("The pressure has all but stilled it.")
  expect dial_at(tab, 4.2).b < dial_at(tab, 2.3).b - 50
}

test "the example in README.md reads as it's shown there" {
  set_time_limit(16m)
  tab = open_world()
  tab.click("Still life")
  wait(each(50ms, 3s))
  tab.type("Tightness", "100")
  wait(40s)
  expect tab.texts(css(".gauge dd")) == ["4.2 bar", "3.7 L per liter", "3.7 L per liter"]
  expect tab.is_visible("The pressure has all but stilled it.") and tally_on(tab)[4] == 5156

  point_at(tab, 69.0, 18.5)
  tab.pointer_down()
  tab.pointer_up()
  wait(500ms)
  figures = tab.texts(css(".gauge dd"))
  expect figures[0] == "1.0 bar" and figures[2] == "0.9 L per liter" and tally_on(tab)[4] == 5156
  expect tab.is_visible("It holds more than it can keep, so bubbles grow.")
}
