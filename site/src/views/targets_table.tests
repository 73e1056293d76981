import test_tabs
import ../helpers { open_with, rows_of, small_log, text_of }

with test_tabs

test "each target lists the days it needs, with and without the imagined rides" {
  set_time_limit(120s)
  tab = open_with(small_log)
  expect rows_of(tab, "#targets")[..6]
    == ["5 mi, 3, 2", "6 mi, 3, 3", "7 mi, 2, 5", "8 mi, 1, 7", "9 mi, 1, 8", "10 mi, 0, 10"]
  tab.type("Distance", "6.9")
  tab.click("Add")
  expect rows_of(tab, "#targets")[..3] == ["5 mi, 3, 2, 1", "6 mi, 3, 3, 2", "7 mi, 2, 5, 5"]
  tab.click("Aim for 8")
  expect text_of(tab, "#needed") == "7 more days of at least 8 miles"
}
