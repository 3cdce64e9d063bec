import test_tabs { css, wait }
import ./page_helpers { open_world, point_at, press, tally_on }
import ./tools

with test_tabs

test "the keyboard alone can pour a drink" {
  set_time_limit(8m)
  tab = open_world()
  tab.click("Empty table")
  tab.focus(css("main > canvas"))
  tab.press("2")
  tab.key_down("space")
  wait(500ms)
  tab.key_up("space")
  wait(200ms)
  poured = tally_on(tab)[4]
  wait(500ms)
  expect poured > 100 and tally_on(tab)[4] == poured
}

// Each is dragged from the middle of the bottle through its wall, a little lower than the last.
test "every tool does the same by keyboard as by mouse" {
  set_time_limit(32m)
  (mouse, keys) = (open_world(), open_world())
  for k, tool in tools.Tool.all {
    y = 52.5 + F64(k) * 3.0
    press(mouse, tool.label, 73.5, y)
    point_at(mouse, 85.5, y)

    keys.press_in(css("main > canvas"), "{(k + 1) % 10}")
    keys.key_down("space")
    for key in ["shift+right", "shift+right", "right", "right"] { keys.press(key) }

    wait(300ms)
    mouse.pointer_up()
    keys.key_up("space")
    for key in ["shift+left", "shift+left", "left", "left", "shift+down", "up", "up"] {
      keys.press(key)
    }

    wait(200ms)
    expect keys.texts(css(".meter dd")) == mouse.texts(css(".meter dd"))
  }

  // More has been poured in, and some of it is now shut in.
  expect tally_on(keys)[4] > 5200 and tally_on(keys)[2] > 20
}

test "the cursor shows while the keys are in use, and goes when the pointer comes down" {
  set_time_limit(8m)
  tab = open_world()
  wait(50ms)
  tab.focus(css("main > canvas"))
  tab.press("shift+right")
  box = tab.bounding_box(css(".cursor"))
  expect (box.x + box.width / 2.0).is_near((78.5 + 7.0) * 5.0, 0.5) and box.width == box.height
  expect tab.is_visible("Arrow keys aim, Shift hurries, and Space presses.")
  point_at(tab, 20.0, 60.0)
  tab.pointer_down()
  expect tab.count(css(".cursor, .cursor-help")) == 0
}
