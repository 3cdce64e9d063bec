import test_tabs { BrowserTab, TestColor, css, open_blank_tab, wait }

with test_tabs

// At this size, a cell is five pixels wide, and the window's corner is at (-7, 2) in the world.
fn open_world() -> BrowserTab {
  tab = open_blank_tab()
  tab.add_gpu()
  tab.resize(800, 500)
  tab.visit("/")
  wait(50ms)
  tab
}

fn color_at(tab: BrowserTab, x: F64, y: F64) -> TestColor {
  tab.color_at(css("canvas"), (x + 7.0) * 5.0, (y - 2.0) * 5.0)
}

// The colors at each pixel along an upright line.
fn colors_down(tab: BrowserTab, x: F64, top: F64, cells: Size) -> List<TestColor> {
  List.filled_by(cells * 5, k => color_at(tab, x, top + F64(k) / 5.0))
}

// Lets time pass, drawing only the last frames, since the test's GPU is slow.
fn skip(tab: BrowserTab, time: Duration) {
  tab.set_gpu_drawing(false)
  wait(time)
  tab.set_gpu_drawing(true)
  wait(40ms)
}

test "the bottle stands out from the wall, and the table mirrors it" {
  tab = open_world()
  expect color_at(tab, 54.7, 70.0).g > color_at(tab, 52.0, 70.0).g + 60
  expect color_at(tab, 54.9, 91.0).g > color_at(tab, 52.0, 91.0).g + 15
}

test "a browser with no GPU is told so" {
  tab = test_tabs.open_tab("/")
  expect tab.is_visible("This page needs WebGPU.")
}

test "the water shows up to its level, and no higher" {
  tab = open_world()
  expect color_at(tab, 104.0, 52.5).g > color_at(tab, 104.0, 50.0).g + 40
}

test "a scratch shows, and so do the bubbles above it" {
  tab = open_world()
  expect color_at(tab, 77.0, 72.0).r > color_at(tab, 75.0, 72.0).r + 60
  skip(tab, 2s)
  expect colors_down(tab, 77.0, 64.0, 5).any(color => color.r > 150)
  expect colors_down(tab, 74.0, 64.0, 5).all(color => color.r < 120)
}
