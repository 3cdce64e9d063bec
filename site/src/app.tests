// How the page's panels are laid out.
import test_tabs { css }

with test_tabs

test "the hint has a panel between it and the table's reflections" {
  tab = test_tabs.open_tab("/")
  expect tab.count(css(".hint.panel")) == 1
}

test "in each scene, the only words that lie straight on the picture are the title's" {
  tab = test_tabs.open_tab("/")
  tab.click(each("Still life", "Soda siphon", "Diving bells", "Cascade", "Empty table"))
  var bare = tab.texts(css("main"))[0]
  for words in tab.texts(css(".panel")) { bare = bare.replace(words, "") }
  expect bare.trim() == "Fizz Under Pressure"
}

test "on a phone, the panels fit and leave the middle for the glassware" {
  tab = test_tabs.open_tab("/")
  tab.resize(390, 800)
  (top, middle, bottom) = (
    tab.bounding_box(css(".masthead")),
    tab.bounding_box(css(".settings")),
    tab.bounding_box(css(".toolbar")),
  )
  expect [top, middle, bottom].all(box => box.x >= 0.0 and box.x + box.width <= 390.0)
  expect top.y + top.height < 220.0 and middle.y > 545.0 and middle.y + middle.height <= bottom.y
}

test "every tool's hint fits the window, and is clear of the other panels" {
  set_time_limit(4m)
  tab = test_tabs.open_tab("/")
  for (width, height) in [(1280, 800), (390, 800), (360, 640), (800, 360)] {
    tab.resize(width, height)
    for key in 0..=9 {
      tab.press("{key}")
      hint = tab.bounding_box(css(".hint"))
      expect hint.x >= 0.0 and hint.x + hint.width <= F64(width)
      for box in [tab.bounding_box(css(".masthead")), tab.bounding_box(css(".settings"))] {
        is_beside = box.x + box.width <= hint.x or hint.x + hint.width <= box.x
        expect is_beside or box.y + box.height <= hint.y
      }
    }
  }
}

test "on a small phone, the controls stay below the table's top" {
  tab = test_tabs.open_tab("/")
  tab.resize(360, 640)
  expect tab.bounding_box(css(".settings")).y >= 320.0 + (87.0 - 52.0) * 3.6
}
