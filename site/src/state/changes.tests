// What follows a change to the log.
import test_tabs { BrowserTab }
import ../helpers { build_again, log_a_ride, open_still, open_with, paste_more, text_of }

with test_tabs

fn stop_and_target(tab: BrowserTab) -> Text {
  text_of(tab, ".stage .segmented [aria-pressed=true], #needed")
}

test "adding to her log leaves the chart and the target alone, and building starts both again" {
  set_time_limit(120s)
  tab = open_with("2024-05-18 10\n2024-05-19 10")
  tab.type("Target", "6")
  tab.click("By date")
  log_a_ride(tab, "8", date: "2024-05-20")
  expect stop_and_target(tab) == "By date | 3 more days of at least 6 miles"
  build_again(tab)
  expect stop_and_target(tab) == "The square | 1 more day of at least 4 miles"
}

test "adding to the made-up log starts both again, and her log takes the unit of those rides" {
  set_time_limit(120s)
  tab = open_still()
  tab.type("Target", "80")
  tab.click("By date")
  paste_more(tab, "2024-05-18 100")
  tab.type("Bare numbers are in", "kilometers")
  tab.click("Add to my log")
  expect text_of(tab, "#totals") == "62.13 mi in 1 day of riding"
  expect stop_and_target(tab) == "The square | 1 more day of at least 2 miles"
  tab.click("Edit your log")
  expect tab.value("Rides") == "2024-05-18 100 km\n"
  expect tab.value("Bare numbers are in") == "kilometers"
}
