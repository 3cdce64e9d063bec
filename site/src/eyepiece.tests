import test_tabs { BrowserTab, TestColor, css, wait }
import ./grid
import ./page_helpers {
  click, open_world, point_at, press, ring_on, skip, tab_to, tally_on, windows,
}
import ./scenes { Scene }

with test_tabs

fn figures_on(tab: BrowserTab) -> List<Text> { tab.texts(css(".figures dd")) }

test "the lens reads a scratch, still water, the open air and glass" {
  set_time_limit(32m)
  tab = open_world()
  expect tab.has_text(css(".scenes"), "Try the lens on a scratch.")
  wait(5s)
  click(tab, "Lens", 70.0, 84.0)
  expect ring_on(tab).0.is_near(69.5, 0.1) and ring_on(tab).1.is_near(84.8, 0.1)
  wait(5s)
  tab.click("Paused")
  wait(17ms)
  expect figures_on(tab) == ["1.0 bar", "3.4 L per liter", "0.9 L per liter", "12.0 a second"]
  expect tab.is_visible("A bubble is growing, because this water holds more gas than it can keep.")
  expect tab.texts(css(".gauge dd"))[1] == "3.8 L per liter" and tab.is_visible("Under the lens")

  click(tab, "Lens", 94.0, 75.0)
  expect figures_on(tab) == ["1.0 bar", "4.0 L per liter", "0.9 L per liter"]
  expect tab.is_visible("This water has gas to spare, but a bubble has nowhere to start.")
  click(tab, "Lens", 20.0, 65.0)
  expect figures_on(tab) == ["1.0 bar"] and tab.is_visible("This is open air.")
  expect not tab.is_visible("Under the lens")
  click(tab, "Lens", 55.0, 70.0)
  expect figures_on(tab).is_empty() and tab.is_visible("This is glass.")
}

test "with the bottle capped, the meter reads whichever drink the lens is in" {
  set_time_limit(32m)
  tab = open_world()
  wait(50ms)
  tab.type("Tightness", "100")
  wait(40s)
  click(tab, "Lens", 65.0, 65.0)
  expect figures_on(tab) == ["4.2 bar", "3.7 L per liter", "3.7 L per liter"]
  click(tab, "Lens", 69.0, 22.0)
  expect figures_on(tab) == ["4.2 bar"] and tab.is_visible("This is trapped gas.")
  click(tab, "Lens", 35.0, 45.0)
  expect figures_on(tab)[0] == "1.0 bar" and tab.texts(css(".gauge dd"))[0] == "1.0 bar"
  expect tab.is_visible("It holds more than it can keep, so bubbles grow.")

  tab.click("Close the lens")
  wait(17ms)
  expect tab.count(css(".lens, .ring")) == 0 and tab.texts(css(".gauge dd"))[0] == "4.2 bar"
  expect tab.is_visible("The pressure has all but stilled it.")

  // In a pause, nothing changes until Step is pressed.
  tab.click("Paused")
  click(tab, "Lens", 77.0, 72.0)
  paused = tab.texts(css(".meter"))
  press(tab, "Pour", 38.0, 20.0)
  wait(5s)
  tab.pointer_up()
  click(tab, "Scratch", 66.0, 55.0)
  tab.type("Tightness", "0")
  wait(200ms)
  expect tab.texts(css(".meter")) == paused
  expect tally_on(tab)[4] == 5156 and tally_on(tab)[..4].sum() == 5156
  tab.click("Step")
  wait(17ms)
  expect figures_on(tab)[0] == "1.0 bar" and figures_on(tab)[2] == "0.9 L per liter"
}

// The color at a place in the close-up, in cells from its center.
fn color_in(tab: BrowserTab, x: F64, y: F64) -> TestColor {
  size = tab.bounding_box(css(".lens canvas")).width
  tab.color_at(css(".lens canvas"), (0.5 + x / 8.0) * size, (0.5 + y / 8.0) * size)
}

test "the close-up shows the spent water at a scratch, the glass under it, and what's dropped in" {
  set_time_limit(32m)
  tab = open_world()
  wait(10s)
  tab.click("Paused")
  click(tab, "Lens", 70.0, 84.0)
  skip(tab, 0ms)
  expect tab.bounding_box(css(".lens canvas")).width >= 4.0 * tab.bounding_box(css(".ring")).width
  (spent, fresh) = (color_in(tab, -1.0, -0.3), color_in(tab, 3.0, -0.3))
  expect fresh.g > spent.g + 40 and fresh.g > fresh.r + 80 and fresh.b > fresh.r + 80

  // An arrow leads from the cell on the right, and the window shines in the top of the floor.
  expect color_in(tab, 1.5, -0.3).r > fresh.r + 60
  expect color_in(tab, 2.0, 0.9).r > color_in(tab, 2.0, 1.4).r + 40

  click(tab, "Lens", 65.0, 55.0)
  skip(tab, 0ms)
  plain = color_in(tab, 1.5, 0.5)
  click(tab, "Raisin", 66.5, 55.5)
  click(tab, "Mint", 62.5, 56.5)
  click(tab, "Scratch", 63.5, 52.5)
  skip(tab, 0ms)
  expect plain.g > plain.r + 80 and color_in(tab, 1.5, 0.5).r > color_in(tab, 1.5, 0.5).g
  expect color_in(tab, -2.5, 1.5).r > 200 and color_in(tab, -1.5, -2.5).r > plain.r + 100

  // A bubble that's followed is in the middle, where it catches the window's light.
  click(tab, "Lens", 77.0, 62.0)
  tab.click("Follow")
  skip(tab, 0ms)
  expect color_in(tab, -0.15, -0.17).r > 200 and color_in(tab, -0.15, 1.0).r < 170
}

test "under the bottle's shoulder, the close-up's water reaches the glass and stops there" {
  set_time_limit(32m)
  tab = open_world()
  wait(13s)
  tab.click("Paused")
  click(tab, "Lens", 74.5, 36.0)
  skip(tab, 0ms)

  // The dark is nearly black, and even the water's grid lines have far more green than that.
  center = grid.point(74.5, 36.0)
  for stroke in Scene.still_life.lay().glass.strokes {
    rightward = (stroke.to - stroke.from).normalize_or_zero().perpendicular()
    for part in [0.0, 0.25, 0.5, 0.75] {
      at = stroke.from.mix(stroke.to, part) - center
      (inside, outside) = (at - rightward * 0.9, at + rightward * 0.9)
      if inside.length() < 3.7 { expect color_in(tab, inside.x, inside.y).g > 45 }
      if outside.length() < 3.7 { expect color_in(tab, outside.x, outside.y).g < 25 }
    }
  }
}

// How high the chart's line is at each of its points.
fn heights_on(tab: BrowserTab) -> List<F64> {
  points = tab.attribute(css(".chart polyline"), "points") else panic("there's no line")
  points.split(' ').list().filter_map(at => at.cut(',').1?.to_float()).map(y => 1.0 - y)
}

test "a followed bubble is charted until it bursts, and the chart stays until the lens moves" {
  set_time_limit(32m)
  tab = open_world()
  wait(10s)
  click(tab, "Lens", 77.0, 72.0)
  tab.click("Follow")
  wait(2s)
  expect tab.texts(css(".story")) == ["It broke free with 191 µL."] and ring_on(tab).1 < 65.0
  wait(5s)
  gas = tab.texts(css(".chart b"))[0].replace(" µL", "").to_int() else panic("no figure")
  expect tab.texts(css(".story")) == ["It broke free with 191 µL, and burst with {gas} µL."]
  expect 600 <= gas <= 800 and tab.count(css("line.freed")) == 1
  (center, heights) = (ring_on(tab), heights_on(tab))
  expect center.1.is_near(28.0, 1.0) and heights.size > 50
  for k in 1..heights.size { expect heights[k] >= heights[k - 1] }

  wait(10s)
  expect ring_on(tab) == center and heights_on(tab) == heights
  click(tab, "Lens", 20.0, 65.0)
  expect tab.count(css(".chart")) == 0 and tab.is_disabled("Follow")
}

test "a bubble that's chilled under the cap is charted until it dissolves" {
  set_time_limit(32m)
  tab = open_world()
  wait(50ms)
  tab.type("Tightness", "100")
  wait(40s)
  click(tab, "Lens", 77.0, 72.0)
  tab.click("Follow")
  tab.type("Temperature", "0")
  wait(5s)
  expect tab.texts(css(".story")) == ["It dissolved, and never broke free."]
  expect heights_on(tab)[0] > 0.9
    and heights_on(tab).last() == 0.0
    and tab.count(css(".freed")) == 0
}

// The panel is in the window, and clear of the ring and the controls. Its close-up is large enough.
fn expect_clear(tab: BrowserTab, width: Int, height: Int) {
  (panel, circle) = (tab.bounding_box(css(".lens")), tab.bounding_box(css(".ring")))
  expect panel.x >= 0.0 and panel.x + panel.width <= F64(width)
  expect panel.y >= 0.0 and panel.y + panel.height <= F64(height)
  expect not panel.overlaps(circle)
  expect tab.bounding_boxes(css(".settings, .tools")).all(box => not panel.overlaps(box))
  expect tab.bounding_box(css(".lens canvas")).width >= 4.0 * circle.width
}

fn rect_of(tab: BrowserTab, selector: Str) -> Rect {
  box = tab.bounding_box(css(selector))
  Rect { x: box.x, y: box.y, width: box.width, height: box.height }
}

// With the panels as they're laid out now, there's a berth wherever the ring might go.
fn expect_berths(tab: BrowserTab, width: Int, height: Int) {
  (settings, tools) = (rect_of(tab, ".settings"), rect_of(tab, ".tools"))
  layout = Layout { masthead: rect_of(tab, ".masthead"), settings, tools }
  var panel = rect_of(tab, ".lens")
  size = rect_of(tab, ".ring").width
  for x in 0..width by 7 {
    for y in 0..height by 2 {
      circle = Rect { x: F64(x) - size / 2.0, y: F64(y) - size / 2.0, width: size, height: size }
      panel = layout.berth_for(panel, circle)
      expect [circle, settings, tools].all(box => not panel.overlaps(box))
      expect panel.y + panel.height <= F64(height) and layout.berth_for(panel, circle) == panel
    }
  }
}

test "in any window, the panel and its chart keep off the ring and the controls" {
  set_time_limit(32m)
  tab = open_world()
  wait(1s)
  click(tab, "Lens", 77.0, 72.0)
  tab.click("Slow")
  tab.click("Follow")

  // It's looked at on the scratch, on the way up, and after it has burst.
  for _ in 0..3 {
    wait(17ms)
    tab.click("Paused")
    for (width, height) in windows {
      tab.resize(width, height)
      wait(34ms)
      expect_clear(tab, width, height)
      expect_berths(tab, width, height)
    }

    tab.click("Full speed")
    wait(3500ms)
  }

  expect tab.has_text(css(".story"), "burst")
}

test "the panel moves aside when the ring is dragged to it, and then goes back" {
  set_time_limit(32m)
  tab = open_world()
  wait(100ms)
  press(tab, "Lens", 65.0, 65.0)
  wait(50ms)
  home = rect_of(tab, ".lens")
  point_at(tab, 104.0, 30.0)
  wait(17ms)
  expect home.overlaps(rect_of(tab, ".ring"))
  expect_clear(tab, 800, 500)
  point_at(tab, 65.0, 65.0)
  wait(17ms)
  expect rect_of(tab, ".lens") == home
}

fn press_by_key(tab: BrowserTab, button: Str) {
  tab_to(tab, button)
  tab.press("enter")
  wait(34ms)
}

test "on a phone, the keyboard alone can follow a bubble slowly, pause, step and start afresh" {
  set_time_limit(32m)
  tab = open_world()
  tab.resize(390, 844)
  wait(1s)
  tab.press("0")
  tab_to(tab, css("main > canvas"))
  for key in [
    "shift+right", "left", "shift+down", "shift+down", "shift+down", "shift+down", "space",
  ] {
    tab.press(key)
  }

  wait(34ms)
  expect tab.texts(css(".figures dt")) == ["Pressure", "Holds", "Can keep", "Bubbles"]
  press_by_key(tab, "Slow")
  tab.press("shift+tab")
  tab.press("shift+tab")
  tab.press("shift+tab")
  press_by_key(tab, "Follow")
  wait(1s)
  press_by_key(tab, "Paused")
  steps = heights_on(tab).size
  expect 6 <= steps <= 8
  press_by_key(tab, "Step")
  expect heights_on(tab).size == steps + 1
  expect_clear(tab, 390, 844)
  expect not tab.bounding_box(css(".lens")).overlaps(tab.bounding_box(css(".masthead")))
  expect tab.is_visible("Under the lens") and not tab.overflows_horizontally(css(".lens"))

  press_by_key(tab, "Cascade")
  expect tab.count(css(".lens, .ring")) == 0
  wait(1s)
  expect tab.texts(css(".paces [aria-pressed=true]")) == ["Full speed"] and tally_on(tab)[4] >= 68
}
