// The tools' keys, the sliders, the paces and the scenes' buttons. Undo's tests are in undo.tests.
import test_tabs { css, wait }
import ./page_helpers { color_at, open_world, skip, tally_on }

with test_tabs

test "a number key chooses a tool" {
  tab = test_tabs.open_tab("/")
  tab.press("2")
  expect tab.texts(css(".tools [aria-pressed=true]")) == ["Pour"]
  expect tab.has_text(css(".hint"), "Hold to pour")
}

test "the Cap slider says how tight the caps are" {
  set_time_limit(8m)
  tab = open_world()
  wait(50ms)
  for (turn, words) in [
    (0, "off"), (5, "loose"), (55, "loose"), (60, "nearly tight"), (95, "nearly tight"),
    (100, "tight"),
  ] {
    tab.type("Tightness", "{turn}")
    wait(17ms)
    expect tab.texts(css(".sliders output"))[0] == words
  }
}

test "the empty table has no glass, no gas and no cap to turn" {
  set_time_limit(8m)
  tab = open_world()
  wait(100ms)
  expect not tab.is_disabled("Tightness")
  tab.click("Empty table")
  skip(tab, 100ms)
  expect tally_on(tab) == [0, 0, 0, 0, 0] and tab.is_disabled("Tightness")
  expect tab.is_visible("Draw a bottle, scratch it, fill it and cap it.")
  expect color_at(tab, 54.7, 70.0).g < color_at(tab, 52.0, 70.0).g + 15
}

test "a pause holds the meters still, Step moves them, and a scene brings back full speed" {
  set_time_limit(8m)
  tab = open_world()
  expect tab.is_disabled("Step")
  tab.click("Cascade")
  wait(1s)
  tab.click("Paused")
  wait(17ms)
  paused = tally_on(tab)
  wait(1s)
  expect tally_on(tab) == paused

  // The tap brings 80 mL of gas in a second.
  for _ in 0..3 { tab.click("Step") }
  wait(17ms)
  expect tally_on(tab)[4] == paused[4] + 4
  tab.click("Slow")
  wait(1s)
  expect tally_on(tab)[4] == paused[4] + 12 and tab.is_disabled("Step")

  tab.click("Cascade")
  wait(1s)
  expect tab.texts(css(".paces [aria-pressed=true]")) == ["Full speed"]
  expect 68 <= tally_on(tab)[4] <= 80
}
