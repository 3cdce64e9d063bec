import test_tabs
import ./page_helpers { color_at, open_world, press, skip }

with test_tabs

test "a browser with no GPU is told so" {
  tab = test_tabs.open_tab("/")
  expect tab.is_visible("This page needs WebGPU.")
}

test "the viewer's work outlasts the GPU" {
  set_time_limit(8m)
  tab = open_world()
  press(tab, "Draw", 96.0, 34.0)
  tab.pointer_up()
  skip(tab, 50ms)
  tab.lose_gpu(missing_for: 1s)
  skip(tab, 2100ms)
  expect color_at(tab, 95.6, 33.8).g > 100
}
