// What the picture shows, read back from its pixels.
import test_tabs { BrowserTab, TestColor, css, wait }
import ../page_helpers { color_at, open_world, point_at, press, skip }

with test_tabs

// The colors at each pixel along an upright line.
fn colors_down(tab: BrowserTab, x: F64, top: F64, cells: Size) -> List<TestColor> {
  List.filled_by(cells * 5, k => color_at(tab, x, top + F64(k) / 5.0))
}

test "the bottle stands out from the wall, and the table mirrors it" {
  set_time_limit(8m)
  tab = open_world()
  skip(tab, 50ms)
  expect color_at(tab, 54.7, 70.0).g > color_at(tab, 52.0, 70.0).g + 60
  expect color_at(tab, 54.9, 91.0).g > color_at(tab, 52.0, 91.0).g + 15
}

test "the water shows up to its level, and no higher" {
  set_time_limit(8m)
  tab = open_world()
  skip(tab, 50ms)
  expect color_at(tab, 104.0, 52.5).g > color_at(tab, 104.0, 50.0).g + 40
}

test "a scratch shows, and so do the bubbles above it" {
  set_time_limit(8m)
  tab = open_world()
  skip(tab, 50ms)
  expect color_at(tab, 77.0, 72.0).r > color_at(tab, 75.0, 72.0).r + 60
  skip(tab, 2s)
  expect colors_down(tab, 77.0, 64.0, 5).any(color => color.r > 150)
  expect colors_down(tab, 74.0, 64.0, 5).all(color => color.r < 120)
}

test "glass appears where it's drawn, and goes where it's erased" {
  set_time_limit(8m)
  tab = open_world()
  press(tab, "Draw", 88.0, 34.0)
  point_at(tab, 104.0, 34.0)
  tab.pointer_up()
  skip(tab, 50ms)
  expect color_at(tab, 96.0, 33.6).g > 100
  press(tab, "Erase", 96.0, 34.0)
  skip(tab, 50ms)
  expect color_at(tab, 96.0, 33.6).g < 70 and color_at(tab, 102.0, 33.6).g > 100
}

test "a bottle with a hole keeps the window's reflection above it, and shows a new scratch" {
  set_time_limit(8m)
  tab = open_world()
  press(tab, "Erase", 83.0, 70.0)
  tab.pointer_up()
  press(tab, "Scratch", 66.0, 55.0)
  skip(tab, 50ms)
  expect color_at(tab, 60.7, 60.0).r > color_at(tab, 58.7, 60.0).r + 10
  expect color_at(tab, 66.0, 55.0).r > color_at(tab, 68.0, 55.0).r + 60
}

test "a stream falls from the pointer for as long as it's held" {
  set_time_limit(8m)
  tab = open_world()
  press(tab, "Pour", 96.0, 28.0)
  skip(tab, 500ms)
  expect color_at(tab, 96.0, 34.0).g > color_at(tab, 92.0, 34.0).g + 40
  tab.pointer_up()
  skip(tab, 500ms)
  expect color_at(tab, 96.0, 34.0).g < color_at(tab, 92.0, 34.0).g + 10
}

test "chilling turns the room blue, frosts the glass, and lets the drink keep more" {
  set_time_limit(8m)
  tab = open_world()
  tab.type("Temperature", "0")
  skip(tab, 2s)
  wall = color_at(tab, 88.0, 82.0)
  expect wall.b > wall.r + 40
  expect color_at(tab, 92.0, 47.0).g > color_at(tab, 87.0, 47.0).g + 50
  expect tab.is_visible("0 °C") and tab.texts(css(".gauge dd"))[2] == "1.7 L per liter"
}

test "a raisin and a mint show where they land" {
  set_time_limit(8m)
  tab = open_world()
  press(tab, "Raisin", 50.0, 70.0)
  tab.pointer_up()
  press(tab, "Mint", 87.5, 70.0)
  skip(tab, 1s)
  (raisin, mint) = (color_at(tab, 50.0, 85.6), color_at(tab, 87.5, 85.0))
  expect raisin.g < color_at(tab, 50.0, 81.0).g - 10 and raisin.r > raisin.g
  expect mint.r > 200 and mint.g > 200
}

test "water turns from turquoise to blue as a mint strips it of gas" {
  set_time_limit(8m)
  tab = open_world()
  press(tab, "Mint", 38.0, 60.0)
  skip(tab, 50ms)
  fresh = color_at(tab, 35.0, 55.0)
  skip(tab, 12s)
  flat = color_at(tab, 35.0, 55.0)
  expect fresh.b - fresh.g < 15 and flat.b - flat.g > 25
}

test "a cap and new glass show at once while it's paused" {
  set_time_limit(8m)
  tab = open_world()
  wait(100ms)
  tab.click("Paused")
  tab.type("Tightness", "100")
  press(tab, "Draw", 96.0, 34.0)
  skip(tab, 0ms)
  cap = color_at(tab, 70.0, 18.0)
  expect cap.r > cap.g + 80 and color_at(tab, 95.6, 33.8).g > 100
}
