// Undo's button and keys in the page. What it takes back is tested in actions.tests.
import test_tabs { BrowserTab, css, wait }
import ./page_helpers {
  click, color_at, drag, open_empty_table, open_world, point_at, press, ring_on, skip, tab_to,
  windows,
}

with test_tabs

fn undo(tab: BrowserTab) {
  expect not tab.is_disabled("Undo")
  tab.click("Undo")
  wait(17ms)
}

// It looks where a wall through this place would catch the window's light.
fn shows_wall(tab: BrowserTab, x: F64, y: F64) -> Bool { color_at(tab, x - 0.4, y - 0.4).g > 100 }

test "the button and Ctrl+Z each take back a line, but not while the pen is down" {
  set_time_limit(8m)
  tab = open_empty_table()
  expect tab.is_disabled("Undo")
  drag(tab, "Draw", [(60.0, 50.0), (60.0, 80.0)])
  press(tab, "Draw", 60.0, 80.0)
  point_at(tab, 80.0, 80.0)
  wait(17ms)
  expect tab.is_disabled("Undo")
  tab.press("ctrl+z")
  tab.pointer_up()
  skip(tab, 0ms)
  expect shows_wall(tab, 60.0, 65.0) and shows_wall(tab, 70.0, 80.0)

  undo(tab)
  skip(tab, 0ms)
  expect shows_wall(tab, 60.0, 65.0) and not shows_wall(tab, 70.0, 80.0)
  tab.press("ctrl+z")
  skip(tab, 0ms)
  expect not shows_wall(tab, 60.0, 65.0) and tab.is_disabled("Undo")
}

test "Cmd+Z works too, even on a slider, but not Z alone, the keys for redo, or keys that repeat" {
  set_time_limit(8m)
  tab = open_empty_table()
  for x in [60.0, 70.0] { click(tab, "Draw", x, 50.0) }
  tab.focus("Temperature")
  for keys in ["z", "ctrl+shift+z", "meta+shift+z"] { tab.press(keys) }
  for key in ["ctrl", "z"] { tab.key_down(key) }
  for _ in 0..3 { tab.key_repeat("z") }
  for key in ["z", "ctrl"] { tab.key_up(key) }
  wait(17ms)
  expect not tab.is_disabled("Undo")
  tab.press("meta+z")
  wait(17ms)
  expect tab.is_disabled("Undo")
}

test "Undo leaves the sliders and the lens where they are" {
  set_time_limit(8m)
  tab = open_empty_table()
  drag(tab, "Mirror", [(70.0, 85.0), (77.0, 85.0), (77.0, 55.0)])
  click(tab, "Cap", 70.0, 57.0)
  tab.type("Tightness", "50")
  click(tab, "Erase", 70.0, 57.0)
  tab.type("Temperature", "5")
  click(tab, "Lens", 70.0, 80.0)
  ring = ring_on(tab)
  expect tab.texts(css(".sliders output")) == ["none fitted", "5 °C"]
  undo(tab)
  expect tab.texts(css(".sliders output")) == ["loose", "5 °C"] and tab.value("Tightness") == "50"
  undo(tab)
  skip(tab, 0ms)
  expect tab.texts(css(".sliders output")) == ["none fitted", "5 °C"] and ring_on(tab) == ring
  expect shows_wall(tab, 63.0, 57.0) and shows_wall(tab, 77.0, 57.0) and shows_wall(tab, 70.0, 85.0)
}

test "a hole that's taken back in a pause shows whole at once" {
  set_time_limit(8m)
  tab = open_world()
  wait(5s)
  tab.click("Paused")
  skip(tab, 0ms)
  whole = color_at(tab, 82.6, 60.0)
  click(tab, "Erase", 83.0, 60.0)
  skip(tab, 0ms)
  expect color_at(tab, 82.6, 60.0).g < whole.g - 40
  undo(tab)
  skip(tab, 0ms)
  expect color_at(tab, 82.6, 60.0) == whole and tab.is_disabled("Undo")
}

test "a scene's button forgets every action" {
  set_time_limit(8m)
  tab = open_empty_table()
  drag(tab, "Draw", [(60.0, 50.0), (60.0, 80.0)])
  expect not tab.is_disabled("Undo")
  tab.click(each("Cascade", "Empty table"))
  expect tab.is_disabled("Undo")
  wait(100ms)
  expect tab.is_disabled("Undo")
}

test "nothing is taken back while the GPU is away" {
  set_time_limit(8m)
  tab = open_empty_table()
  click(tab, "Draw", 60.0, 50.0)
  tab.lose_gpu(missing_for: 1s)
  wait(100ms)
  expect tab.is_disabled("Undo")
  tab.press("ctrl+z")
  wait(2100ms)
  expect not tab.is_disabled("Undo")
}

test "on a phone, Tab reaches Undo, and it keeps the focus when there's no more to take back" {
  set_time_limit(8m)
  tab = open_empty_table()
  click(tab, "Draw", 60.0, 50.0)
  tab.resize(390, 844)
  tab_to(tab, "Undo")
  expect not tab.is_disabled("Undo")
  tab.press("enter")
  wait(17ms)
  expect tab.is_disabled("Undo") and tab.is_focused("Undo")
  tab.click("Cascade")
  tab_to(tab, "Undo")
}

test "in any window, Undo can be seen and covers no other control" {
  set_time_limit(4m)
  tab = test_tabs.open_tab("/")
  for (width, height) in windows {
    tab.resize(width, height)
    box = tab.bounding_box(css(".undo"))
    expect tab.is_visible("Undo") and box.width >= 24.0 and box.height >= 24.0
    expect box.x >= 0.0 and box.x + box.width <= F64(width) and box.y + box.height <= F64(height)
    expect tab.bounding_boxes(css("button:not(.undo), input")).all(other => not box.overlaps(other))
    expect not tab.overflows_horizontally(css(".tools"))
  }
}
