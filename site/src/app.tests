import test_tabs { BrowserTab, TestColor, css, wait }
import ./page_helpers { color_at, open_world, point_at, press, skip, tally_on }
import ./tools

with test_tabs

// The colors at each pixel along an upright line.
fn colors_down(tab: BrowserTab, x: F64, top: F64, cells: Size) -> List<TestColor> {
  List.filled_by(cells * 5, k => color_at(tab, x, top + F64(k) / 5.0))
}

test "the bottle stands out from the wall, and the table mirrors it" {
  set_time_limit(8m)
  tab = open_world()
  skip(tab, 50ms)
  expect color_at(tab, 54.7, 70.0).g > color_at(tab, 52.0, 70.0).g + 60
  expect color_at(tab, 54.9, 91.0).g > color_at(tab, 52.0, 91.0).g + 15
}

test "a browser with no GPU is told so" {
  tab = test_tabs.open_tab("/")
  expect tab.is_visible("This page needs WebGPU.")
}

test "the water shows up to its level, and no higher" {
  set_time_limit(8m)
  tab = open_world()
  skip(tab, 50ms)
  expect color_at(tab, 104.0, 52.5).g > color_at(tab, 104.0, 50.0).g + 40
}

test "a scratch shows, and so do the bubbles above it" {
  set_time_limit(8m)
  tab = open_world()
  skip(tab, 50ms)
  expect color_at(tab, 77.0, 72.0).r > color_at(tab, 75.0, 72.0).r + 60
  skip(tab, 2s)
  expect colors_down(tab, 77.0, 64.0, 5).any(color => color.r > 150)
  expect colors_down(tab, 74.0, 64.0, 5).all(color => color.r < 120)
}

test "glass appears where it's drawn, and goes where it's erased" {
  set_time_limit(8m)
  tab = open_world()
  press(tab, "Draw", 88.0, 34.0)
  point_at(tab, 104.0, 34.0)
  tab.pointer_up()
  skip(tab, 50ms)
  expect color_at(tab, 96.0, 33.6).g > 100
  press(tab, "Erase", 96.0, 34.0)
  skip(tab, 50ms)
  expect color_at(tab, 96.0, 33.6).g < 70 and color_at(tab, 102.0, 33.6).g > 100
}

test "a bottle with a hole keeps the window's reflection above it, and shows a new scratch" {
  set_time_limit(8m)
  tab = open_world()
  press(tab, "Erase", 83.0, 70.0)
  tab.pointer_up()
  press(tab, "Scratch", 66.0, 55.0)
  skip(tab, 50ms)
  expect color_at(tab, 60.7, 60.0).r > color_at(tab, 58.7, 60.0).r + 10
  expect color_at(tab, 66.0, 55.0).r > color_at(tab, 68.0, 55.0).r + 60
}

test "a stream falls from the pointer for as long as it's held" {
  set_time_limit(8m)
  tab = open_world()
  press(tab, "Pour", 96.0, 28.0)
  skip(tab, 500ms)
  expect color_at(tab, 96.0, 34.0).g > color_at(tab, 92.0, 34.0).g + 40
  tab.pointer_up()
  skip(tab, 500ms)
  expect color_at(tab, 96.0, 34.0).g < color_at(tab, 92.0, 34.0).g + 10
}

test "a number key chooses a tool" {
  tab = test_tabs.open_tab("/")
  tab.press("2")
  expect tab.texts(css(".tools [aria-pressed=true]")) == ["Pour"]
  expect tab.has_text(css(".hint"), "Hold to pour")
}

test "the hint has a panel between it and the table's reflections" {
  tab = test_tabs.open_tab("/")
  expect tab.count(css(".hint.panel")) == 1
}

test "in each scene, the only words that lie straight on the picture are the title's" {
  tab = test_tabs.open_tab("/")
  tab.click(each("Still life", "Soda siphon", "Diving bells", "Cascade", "Empty table"))
  var bare = tab.texts(css("main"))[0]
  for words in tab.texts(css(".panel")) { bare = bare.replace(words, "") }
  expect bare.trim() == "Fizz Under Pressure"
}

test "the viewer's work outlasts the GPU" {
  set_time_limit(8m)
  tab = open_world()
  press(tab, "Draw", 96.0, 34.0)
  tab.pointer_up()
  skip(tab, 50ms)
  tab.lose_gpu(missing_for: 1s)
  skip(tab, 2100ms)
  expect color_at(tab, 95.6, 33.8).g > 100
}

test "the meters add up, and say why the drink fizzes" {
  set_time_limit(8m)
  tab = open_world()
  wait(1s)
  expect tab.texts(css(".tally dt"))
    == ["Dissolved", "In bubbles", "Trapped", "Escaped", "Total gas"]
  tally = tally_on(tab)
  expect tally[..4].sum() == tally[4]
  expect tally[0] > 4000 and tally[1] > 0 and tally[2] == 0 and tally[3] > 0
  expect tab.texts(css(".gauge dd")) == ["1.0 bar", "4.0 L per liter", "0.9 L per liter"]
  expect tab.is_visible("It holds more than it can keep, so bubbles grow.")
}

test "the meter gives the open tank 1.0 bar, though its bells have trapped gas" {
  set_time_limit(8m)
  tab = open_world()
  tab.click("Diving bells")
  wait(10s)
  figures = tab.texts(css(".gauge dd"))
  expect tally_on(tab)[2] > 100 and figures[0] == "1.0 bar" and figures[2] == "0.9 L per liter"
}

// The color of the bottle's dial, a little way from its center toward a pressure.
fn dial_at(tab: BrowserTab, bars: F64) -> TestColor {
  angle = (bars - 4.0) * 0.75
  color_at(tab, 69.0 + angle.sin() * 1.3, 12.4 - angle.cos() * 1.3)
}

test "a click on the cap screws it on, and gas glows under it until it's taken off" {
  set_time_limit(8m)
  tab = open_world()
  press(tab, "Scratch", 83.0, 16.0)
  skip(tab, 6s)
  cap = color_at(tab, 70.0, 18.0)
  expect cap.r > cap.g + 80 and tab.value("Tightness") == "100"
  expect tally_on(tab)[2] > 10 and tab.texts(css(".gauge dd"))[0] != "1.0 bar"

  // The dial's needle points to the pressure that the meter gives.
  bars = tab.texts(css(".gauge dd"))[0].replace(" bar", "").to_float() else panic("no reading")
  expect dial_at(tab, bars).b < dial_at(tab, bars + 2.0).b - 50

  amber = color_at(tab, 69.5, 22.5)
  expect amber.r > amber.b + 20
  tab.type("Tightness", "0")

  skip(tab, 500ms)
  smoke = color_at(tab, 69.0, 14.0)
  expect smoke.b > 2 * color_at(tab, 52.0, 14.0).b and smoke.r > smoke.g

  // The pop fills the neck with foam, which has to die down first.
  skip(tab, 6s)
  neck = color_at(tab, 69.5, 22.5)
  expect neck.r < neck.b and color_at(tab, 70.0, 18.0).r < 80
  expect tally_on(tab)[2] == 0
}

test "a bottle that's filled and capped is stilled, by the meter and by the dial" {
  set_time_limit(8m)
  tab = open_world()
  press(tab, "Pour", 69.0, 15.0)
  wait(2s)
  tab.pointer_up()
  wait(3s)
  tab.type("Tightness", "100")
  skip(tab, 30s)
  expect tab.texts(css(".gauge dd")) == ["4.2 bar", "3.7 L per liter", "3.7 L per liter"]
  expect tab.is_visible("The pressure has all but stilled it.")
  expect dial_at(tab, 4.2).b < dial_at(tab, 2.3).b - 50
}

test "chilling turns the room blue, frosts the glass, and lets the drink keep more" {
  set_time_limit(8m)
  tab = open_world()
  tab.type("Temperature", "0")
  skip(tab, 2s)
  wall = color_at(tab, 88.0, 82.0)
  expect wall.b > wall.r + 40
  expect color_at(tab, 92.0, 47.0).g > color_at(tab, 87.0, 47.0).g + 50
  expect tab.is_visible("0 °C") and tab.texts(css(".gauge dd"))[2] == "1.7 L per liter"
}

test "a raisin and a mint show where they land" {
  set_time_limit(8m)
  tab = open_world()
  press(tab, "Raisin", 50.0, 70.0)
  tab.pointer_up()
  press(tab, "Mint", 87.5, 70.0)
  skip(tab, 1s)
  (raisin, mint) = (color_at(tab, 50.0, 85.6), color_at(tab, 87.5, 85.0))
  expect raisin.g < color_at(tab, 50.0, 81.0).g - 10 and raisin.r > raisin.g
  expect mint.r > 200 and mint.g > 200
}

test "the empty table has no glass, no gas and no cap to turn" {
  set_time_limit(8m)
  tab = open_world()
  wait(100ms)
  expect not tab.is_disabled("Tightness")
  tab.click("Empty table")
  skip(tab, 100ms)
  expect tally_on(tab) == [0, 0, 0, 0, 0] and tab.is_disabled("Tightness")
  expect tab.is_visible("Draw a bottle, scratch it, fill it and cap it.")
  expect color_at(tab, 54.7, 70.0).g < color_at(tab, 52.0, 70.0).g + 15
}

test "on a phone, the panels fit and leave the middle for the glassware" {
  tab = test_tabs.open_tab("/")
  tab.resize(390, 800)
  (top, middle, bottom) = (
    tab.bounding_box(css(".masthead")),
    tab.bounding_box(css(".settings")),
    tab.bounding_box(css(".toolbar")),
  )
  expect [top, middle, bottom].all(box => box.x >= 0.0 and box.x + box.width <= 390.0)
  expect top.y + top.height < 220.0 and middle.y > 545.0 and middle.y + middle.height <= bottom.y
}

test "every tool's hint fits the window, and is clear of the other panels" {
  set_time_limit(4m)
  tab = test_tabs.open_tab("/")
  for (width, height) in [(1280, 800), (390, 800), (360, 640), (800, 360)] {
    tab.resize(width, height)
    for key in 0..=9 {
      tab.press("{key}")
      hint = tab.bounding_box(css(".hint"))
      expect hint.x >= 0.0 and hint.x + hint.width <= F64(width)
      for box in [tab.bounding_box(css(".masthead")), tab.bounding_box(css(".settings"))] {
        is_beside = box.x + box.width <= hint.x or hint.x + hint.width <= box.x
        expect is_beside or box.y + box.height <= hint.y
      }
    }
  }
}

test "water turns from turquoise to blue as a mint strips it of gas" {
  set_time_limit(8m)
  tab = open_world()
  press(tab, "Mint", 38.0, 60.0)
  skip(tab, 50ms)
  fresh = color_at(tab, 35.0, 55.0)
  skip(tab, 12s)
  flat = color_at(tab, 35.0, 55.0)
  expect fresh.b - fresh.g < 15 and flat.b - flat.g > 25
}

test "the keyboard alone can pour a drink" {
  set_time_limit(8m)
  tab = open_world()
  tab.click("Empty table")
  tab.focus(css("main > canvas"))
  tab.press("2")
  tab.key_down("space")
  wait(500ms)
  tab.key_up("space")
  wait(200ms)
  poured = tally_on(tab)[4]
  wait(500ms)
  expect poured > 100 and tally_on(tab)[4] == poured
}

// Each is dragged from the middle of the bottle through its wall, a little lower than the last.
test "every tool does the same by keyboard as by mouse" {
  set_time_limit(32m)
  (mouse, keys) = (open_world(), open_world())
  for k, tool in tools.Tool.all {
    y = 52.5 + F64(k) * 3.0
    press(mouse, tool.label, 73.5, y)
    point_at(mouse, 85.5, y)

    keys.press_in(css("main > canvas"), "{(k + 1) % 10}")
    keys.key_down("space")
    for key in ["shift+right", "shift+right", "right", "right"] { keys.press(key) }

    wait(300ms)
    mouse.pointer_up()
    keys.key_up("space")
    for key in ["shift+left", "shift+left", "left", "left", "shift+down", "up", "up"] {
      keys.press(key)
    }

    wait(200ms)
    expect keys.texts(css(".meter dd")) == mouse.texts(css(".meter dd"))
  }

  // More has been poured in, and some of it is now shut in.
  expect tally_on(keys)[4] > 5200 and tally_on(keys)[2] > 20
}

test "a pause holds the meters still, Step moves them, and a scene brings back full speed" {
  set_time_limit(8m)
  tab = open_world()
  expect tab.is_disabled("Step")
  tab.click("Cascade")
  wait(1s)
  tab.click("Paused")
  wait(17ms)
  paused = tally_on(tab)
  wait(1s)
  expect tally_on(tab) == paused

  // The tap brings 80 mL of gas in a second.
  for _ in 0..3 { tab.click("Step") }
  wait(17ms)
  expect tally_on(tab)[4] == paused[4] + 4
  tab.click("Slow")
  wait(1s)
  expect tally_on(tab)[4] == paused[4] + 12 and tab.is_disabled("Step")

  tab.click("Cascade")
  wait(1s)
  expect tab.texts(css(".paces [aria-pressed=true]")) == ["Full speed"]
  expect 68 <= tally_on(tab)[4] <= 80
}

test "a cap and new glass show at once while it's paused" {
  set_time_limit(8m)
  tab = open_world()
  wait(100ms)
  tab.click("Paused")
  tab.type("Tightness", "100")
  press(tab, "Draw", 96.0, 34.0)
  skip(tab, 0ms)
  cap = color_at(tab, 70.0, 18.0)
  expect cap.r > cap.g + 80 and color_at(tab, 95.6, 33.8).g > 100
}

test "on a small phone, the controls stay below the table's top" {
  tab = test_tabs.open_tab("/")
  tab.resize(360, 640)
  expect tab.bounding_box(css(".settings")).y >= 320.0 + (87.0 - 52.0) * 3.6
}
