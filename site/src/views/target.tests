import test_tabs
import ../helpers { bars_in, build_log, number_of, on_axis, open_with, small_log, text_of }

with test_tabs

test "the next square needs two more days, since 4.999 miles isn't 5" {
  set_time_limit(120s)
  tab = open_with(small_log)
  expect text_of(tab, "#needed, #so-far")
    == "2 more days of at least 5 miles | Your log has 3 of the 5."
  expect text_of(tab, "#misses span")
    == "5 Jul 2025 | 4.99 mi | 0.01 mi short | 2 Mar 2024 | 4 mi | 1 mi short"
  expect tab.is_disabled("Smaller target")
}

test "the chart has a gap for each day that's needed, even past the last one ridden" {
  set_time_limit(120s)
  tab = open_with(small_log)
  tab.type("Target", "6")
  tab.click("Larger target")
  expect text_of(tab, "#needed") == "5 more days of at least 7 miles"
  expect bars_in(tab, "#gaps") == [(2.0, 1.0), (3.0, 2.0), (4.0, 3.0), (5.0, 5.0), (6.0, 7.0)]
  expect on_axis(tab, number_of(tab, "#goal", "width")) == 7.0
}

test "each unit keeps its own target, until there's a new log" {
  set_time_limit(120s)
  tab = open_with(small_log)
  tab.type("Target", "20")
  tab.click("km")
  expect text_of(tab, "#needed") == "1 more day of at least 6 kilometers"
  tab.click("mi")
  expect text_of(tab, "#needed") == "20 more days of at least 20 miles"
  expect tab.value("Target") == "20"
  build_log(tab, "2024-05-18 40")
  expect text_of(tab, "#needed") == "1 more day of at least 2 miles"
}

test "imagining the days that are needed makes the square exactly that large" {
  set_time_limit(120s)
  tab = open_with(small_log)
  tab.type("Target", "7")
  tab.click("Imagine those 5 days")
  expect text_of(tab, "#side, #could-be") == "4 | 7 imagined"
  expect text_of(tab, "#needed, #so-far")
    == "Your imagined rides would do it. | Your log has 2 of the 7, and imagined rides add 5."
  expect bars_in(tab, "#bars .caps") == [(2.0, 7.0), (3.0, 7.0), (4.0, 7.0), (5.0, 7.0), (6.0, 7.0)]
  expect on_axis(tab, number_of(tab, "#imagined-square", "width")) == 7.0
  expect on_axis(tab, number_of(tab, "#square", "width")) == 4.0

  // Those days do nothing for the next target.
  tab.click("Larger target")
  expect text_of(tab, "#needed") == "7 more days of at least 8 miles"
  expect text_of(tab, "#misses .imagined .short") == "1 mi short | 1 mi short | 1 mi short"
}

test "topping up a near miss makes that day qualify" {
  set_time_limit(120s)
  tab = open_with(small_log)
  tab.click("Top up 2 Mar 2024")
  expect text_of(tab, "#needed") == "1 more day of at least 5 miles"
  expect text_of(tab, "#imagined small") == "Takes that day to 5 mi. Helps target 5."
  expect bars_in(tab, "#bars .caps") == [(3.0, 1.0)] and text_of(tab, "#could-be") == ""
  tab.click("Top up 5 Jul 2025")
  expect text_of(tab, "#could-be") == "5 imagined"
}

test "the chart makes room for a distant target" {
  set_time_limit(120s)
  tab = open_with(small_log)
  tab.type("Target", "29")
  expect number_of(tab, "#goal", "y") > 0.0 and tab.is_disabled("Larger target")
}

test "only the days that are still missing are drawn and imagined, each on a date of its own" {
  set_time_limit(120s)
  tab = open_with(small_log)
  tab.type("Distance", "8")
  tab.click("Add")
  expect bars_in(tab, "#gaps") == [(4.0, 0.0)]
  tab.click("Imagine that day")
  expect text_of(tab, "#imagined small") == "Helps target 5. | Helps targets 5 to 8."
}
