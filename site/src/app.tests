import test_tabs { BrowserTab, TestColor, css, open_blank_tab, wait }

with test_tabs

// At this size, a cell is five pixels wide, and the window's corner is at (-7, 2) in the world.
fn open_world() -> BrowserTab {
  tab = open_blank_tab()
  tab.add_gpu()
  tab.resize(800, 500)
  tab.visit("/")
  wait(50ms)
  tab
}

fn color_at(tab: BrowserTab, x: F64, y: F64) -> TestColor {
  tab.color_at(css("canvas"), (x + 7.0) * 5.0, (y - 2.0) * 5.0)
}

test "the bottle stands out from the wall, and the table mirrors it" {
  tab = open_world()
  expect color_at(tab, 54.7, 70.0).g > color_at(tab, 52.0, 70.0).g + 60
  expect color_at(tab, 54.9, 91.0).g > color_at(tab, 52.0, 91.0).g + 15
}

test "a browser with no GPU is told so" {
  tab = test_tabs.open_tab("/")
  expect tab.is_visible("This page needs WebGPU.")
}

test "the water shows up to its level, and no higher" {
  tab = open_world()
  expect color_at(tab, 104.0, 52.5).g > color_at(tab, 104.0, 50.0).g + 40
}
