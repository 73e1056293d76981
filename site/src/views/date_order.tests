// Which order of day and month the editor and Add rides start with.
import test_tabs { BrowserTab }
import ../helpers { expect_to_last, open_still, open_with, paste_more, store_log, text_of }
import ../reading/dates { DateOrder }
import ../reading/log { RideLog }

with test_tabs

fn longest_day(tab: BrowserTab) -> Text { text_of(tab, "#found").cut_text(", on ").1 else "" }

test "a German browser's dates match the rides that are logged, whichever order was saved" {
  set_time_limit(120s)
  tab = open_still(language: "de-DE")
  order = each(DateOrder.day_first, DateOrder.month_first)
  store_log(tab, RideLog { text: "2024-04-01 30\n2024-04-02 30\n2024-04-03 30", order })
  paste_more(tab, "01.04.2024 30\n02.04.2024 30\n03.04.2024 30")
  expect tab.value("Dates are written") == "day_first"
  expect text_of(tab, "#outcome")
    == "0 rides to add, 0 already logged, 3 left unticked. Your square stays at 3."
  tab.click("Cancel")
  expect_to_last(tab, "3 | 90 mi in 3 days of riding")
}

test "with no log saved, the editor starts with the browser's order, whatever its language" {
  set_time_limit(240s)
  language = each("de-DE", "fr-FR", "es-ES", "it-IT", "en-GB", "en-US")
  tab = open_still(language: language)
  tab.click("Paste your log")
  tab.type("Rides", "03/04/2024 30")
  expect longest_day(tab) == if language == "en-US" { "4 Mar 2024." } else { "3 Apr 2024." }
}

test "a log that was saved with the month first stays so in a German browser" {
  set_time_limit(120s)
  open_with("03/04/2024 30").close()
  tab = open_still(language: "de-DE")
  expect_to_last(tab, "1 | 30 mi in 1 day of riding")
  tab.click("Edit your log")
  expect longest_day(tab) == "4 Mar 2024."
  tab.click("Cancel")
  paste_more(tab, "05/06/2024 20")
  expect longest_day(tab) == "6 May 2024."
}
