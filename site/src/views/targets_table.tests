import test_tabs { BrowserTab, css }
import ../helpers { open_with, rows_of, small_log, text_of }

with test_tabs

test "each target lists the days it needs, with and without the imagined rides" {
  set_time_limit(120s)
  tab = open_with(small_log)
  expect rows_of(tab, "#targets")[..6]
    == ["5 mi, 3, 2", "6 mi, 3, 3", "7 mi, 2, 5", "8 mi, 1, 7", "9 mi, 1, 8", "10 mi, 0, 10"]
  tab.type("Distance", "6.9")
  tab.click("Add")
  expect rows_of(tab, "#targets")[..3] == ["5 mi, 3, 2, 1", "6 mi, 3, 3, 2", "7 mi, 2, 5, 5"]
  tab.click("Aim for 8")
  expect text_of(tab, "#needed") == "7 more days of at least 8 miles"
}

fn expect_in_sight(tab: BrowserTab, target: Int) {
  row = tab.bounding_box("Aim for {target}")
  (box, heading) =
    (tab.bounding_box(css("#target-rows")), tab.bounding_box(css("#targets th:first-child")))
  expect heading.y + heading.height <= row.y and row.y + row.height <= box.y + box.height
}

test "the table scrolls to the chosen target, and the page doesn't move" {
  set_time_limit(240s)
  tab = open_with("2024-05-18 900")
  (width, height) = each((1280, 800), (360, 740))
  tab.resize(width, height)
  tab.type("Target", "3")
  top = tab.bounding_box(css("h1")).y
  for target in [500, 501, 900, 40, 30, 2] {
    tab.type("Target", "{target}")
    expect_in_sight(tab, target)
    expect tab.bounding_box(css("h1")).y == top
  }
}

test "the table follows the target that each unit has" {
  set_time_limit(120s)
  tab = open_with("2024-05-18 900")
  tab.click("km")
  tab.type("Target", "1400")
  tab.click("mi")
  expect_in_sight(tab, 2)
  tab.click("km")
  expect_in_sight(tab, 1400)
}

test "a target that's chosen in the table stays under the pointer" {
  set_time_limit(120s)
  tab = open_with("2024-05-18 900")
  tab.resize(1280, 2400)
  row = tab.bounding_box("Aim for 9").y - tab.bounding_box(css("#targets")).y
  tab.click("Aim for 9")
  expect tab.bounding_box("Aim for 9").y - tab.bounding_box(css("#targets")).y == row
}
