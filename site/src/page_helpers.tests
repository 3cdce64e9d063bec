// What the tests of the page share. Those that need no browser use helpers.tests.
import test_tabs { BrowserTab, TestColor, css, open_blank_tab, wait }

// At this size, a cell is five pixels wide, and the window's corner is at (-7, 2) in the world.
pub fn open_world() -> BrowserTab {
  tab = open_blank_tab()
  tab.add_gpu()
  tab.resize(800, 500)
  tab.visit("/")
  tab.set_gpu_drawing(false)
  tab
}

pub fn open_empty_table() -> BrowserTab {
  tab = open_world()
  tab.click("Empty table")
  wait(50ms)
  tab
}

pub const windows = [
  (1280, 800), (1366, 630), (800, 500), (620, 500), (800, 360), (568, 320), (768, 1024), (390, 844),
  (360, 640),
]

// Lets time pass, drawing only the last frames, since the test's GPU is slow.
pub fn skip(tab: BrowserTab, time: Duration) {
  wait(time)
  tab.set_gpu_drawing(true)
  wait(34ms)
  tab.set_gpu_drawing(false)
}

// ## Pressing

pub fn point_at(tab: BrowserTab, x: F64, y: F64) {
  tab.point_at(css("main > canvas"), (x + 7.0) * 5.0, (y - 2.0) * 5.0)
}

// Chooses a tool, and presses the pointer at a place in the world.
pub fn press(tab: BrowserTab, tool: Str, x: F64, y: F64) {
  tab.click(tool)
  point_at(tab, x, y)
  tab.pointer_down()
}

pub fn click(tab: BrowserTab, tool: Str, x: F64, y: F64) {
  press(tab, tool, x, y)
  tab.pointer_up()
  wait(17ms)
}

pub fn drag(tab: BrowserTab, tool: Str, path: [(F64, F64)]) {
  press(tab, tool, path[0].0, path[0].1)
  for (x, y) in path[1..] { point_at(tab, x, y) }
  tab.pointer_up()
  wait(17ms)
}

pub fn tab_to(tab: BrowserTab, target: Str) {
  for _ in 0..40 {
    if tab.is_focused(target) { return }
    tab.press("tab")
  }

  expect tab.is_focused(target)
}

// ## Reading

pub fn color_at(tab: BrowserTab, x: F64, y: F64) -> TestColor {
  tab.color_at(css("main > canvas"), (x + 7.0) * 5.0, (y - 2.0) * 5.0)
}

// The milliliters that are dissolved, in bubbles, trapped and escaped, and their total.
pub fn tally_on(tab: BrowserTab) -> List<Int> {
  tab.texts(css(".tally dd")).filter_map(text => text.replace(",", "").replace(" mL", "").to_int())
}

// The place in the world that the ring is around.
pub fn ring_on(tab: BrowserTab) -> (F64, F64) {
  box = tab.bounding_box(css(".ring"))
  ((box.x + box.width / 2.0) / 5.0 - 7.0, (box.y + box.height / 2.0) / 5.0 + 2.0)
}
