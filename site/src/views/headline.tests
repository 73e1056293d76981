import test_tabs { BrowserTab, css, wait }
import ../helpers { log_a_ride, open_still, open_with, paste_more, text_of }

with test_tabs

const warning = "Your log isn’t saved in this browser, and will be lost when you leave. "
  + "You can copy its text from Edit your log."

fn headline(tab: BrowserTab) -> Text { text_of(tab, "#side, #totals, .headline #unsaved") }

fn dismiss_all(tab: BrowserTab) {
  while tab.count(css(".toast")) > 0 { tab.click(css(".toast:first-of-type button:last-child")) }
  if tab.is_visible("Dismiss") { tab.click("Dismiss") }
}

test "the headline says that logged rides aren't saved, until they are" {
  set_time_limit(120s)
  tab = open_with("2024-05-18 10")
  tab.set_frame_rate(1)
  tab.set_storage_full(true)
  log_a_ride(tab, "20", date: "2024-05-19")
  dismiss_all(tab)
  log_a_ride(tab, "30", date: "2024-05-20")
  wait(1m)
  expect headline(tab) == "3 | 60 mi in 3 days of riding | {warning}"
  expect tab.count(css(".headline button")) == 0

  tab.set_storage_full(false)
  log_a_ride(tab, "40", date: "2024-05-21")
  expect headline(tab) == "4 | 100 mi in 4 days of riding"
  expect not tab.screen().contains("couldn't be saved")
  tab.reload()
  expect headline(tab) == "4 | 100 mi in 4 days of riding"
}

test "it says so after building and after Add rides, but only if storage is full" {
  set_time_limit(120s)
  (is_full, ending) = each((true, " | {warning}"), (false, ""))
  tab = open_still()
  tab.set_storage_full(is_full)
  tab.click("Paste your log")
  tab.type("Rides", "2024-05-18 10")
  tab.click("Build my staircase")
  expect headline(tab) == "1 | 10 mi in 1 day of riding{ending}"
  paste_more(tab, "2024-05-19 20")
  tab.click("Add to my log")
  expect headline(tab) == "2 | 30 mi in 2 days of riding{ending}"
  tab.click("Edit your log")
  expect tab.value("Rides") == "2024-05-18 10\n2024-05-19 20 mi\n"
}
