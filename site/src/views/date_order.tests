// Which order of day and month the editor and Add rides start with.
import test_tabs { BrowserTab, open_blank_tab }
import ../helpers {
  build_again, expect_to_last, open_still, open_with, paste_log, paste_more, store_log, text_of,
}
import ../reading/dates { DateOrder }
import ../reading/log { RideLog }

with test_tabs

fn longest_day(tab: BrowserTab) -> Text {
  (text_of(tab, "#found").cut_text(", on ").1 else "").cut_text(" Left out").0
}

test "a German browser's dates match the rides that are logged, whichever order was saved" {
  set_time_limit(120s)
  tab = open_still(language: "de-DE")
  order = each(DateOrder.day_first, DateOrder.month_first)
  store_log(tab, RideLog { text: "2024-04-01 30\n2024-04-02 30\n2024-04-03 30", order })
  paste_more(tab, "01.04.2024 30\n02.04.2024 30\n03.04.2024 30")
  expect tab.value("Dates are written") == "day_first"
  expect text_of(tab, "#outcome")
    == "0 rides to add, 0 already logged, 3 left unticked. Your square stays at 3."
  tab.click("Cancel")
  expect_to_last(tab, "3 | 90 mi in 3 days of riding")
}

test "with no log saved, the editor starts with the browser's order, whatever its language" {
  set_time_limit(240s)
  language = each("de-DE", "fr-FR", "es-ES", "it-IT", "en-GB", "en-US")
  tab = open_still(language: language)
  paste_log(tab, "03/04/2024 30")
  expect longest_day(tab) == if language == "en-US" { "4 Mar 2024." } else { "3 Apr 2024." }
}

test "a log that was saved with the month first stays so in a German browser" {
  set_time_limit(120s)
  open_with("03/04/2024 30").close()
  tab = open_still(language: "de-DE")
  expect_to_last(tab, "1 | 30 mi in 1 day of riding")
  tab.click("Edit your log")
  expect longest_day(tab) == "4 Mar 2024."
  tab.click("Cancel")
  paste_more(tab, "05/06/2024 20")
  expect longest_day(tab) == "6 May 2024."
}

// The comments show how each writes 3 April in figures.
table Language  | tag: Str | order: DateOrder {
  american      | "en-US"  | :month_first  // 4/3/2024
  south_african | "en-ZA"  | :day_first    // 03/04/2024
  dutch         | "nl"     | :day_first    // 3-4-2024
  brazilian     | "pt-BR"  | :day_first    // 03/04/2024
  swedish       | "sv-SE"  | :day_first    // 3/4
  arabic        | "ar-EG"  | :day_first    // 3/4/2024, in its own digits
  filipino      | "fil-PH" | :month_first  // 4/3/2024
  japanese      | "ja-JP"  | :month_first  // 4/3
}

// `settles` is whether any of its dates depends on the order.
table Saved    | text: Str                            | settles: Bool {
  year_first   | "2024-04-01 30"                      | false
  named_month  | "1 April 2024, 30, as on 03/04/2023" | false
  same_both    | "05/05/2024 30"                      | false
  either_way   | "01/04/2024 30"                      | true
  one_each     | "25.04.2024 30\n04.26.2024 30"       | true
  rest_day     | "2024-04-01 30\n02/04/2024 0"        | true
  not_read_yet | "2024-04-01 30\n02/04/2024 45m"      | true
}

test "new dates start in the saved log's order if it has a date that needs one, or else the browser's" {
  set_time_limit(240s)
  language = Language.all[each(0..Language.all.size)]
  tab = open_still(language: language.tag)
  other: DateOrder = if language.order == :day_first { :month_first } else { :day_first }

  // Two languages try every log, and the rest try one.
  for saved in if language is :american | :dutch { Saved.all } else { Saved.all[..1] } {
    store_log(tab, RideLog { text: saved.text, order: other })
    stored = tab.stored(:local, "log")
    order = if saved.settles { other } else { language.order }
    for (button, above) in [("Add rides", ""), ("Edit your log", saved.text)] {
      tab.click(button)
      tab.type("Rides", "{above}\n06/07/2024 99")
      expect longest_day(tab) == if order == :day_first { "6 Jul 2024." } else { "7 Jun 2024." }
      tab.click("Cancel")
    }

    build_again(tab)
    expect tab.stored(:local, "log") == stored
  }
}

test "a draft that's kept in place of another tab's log keeps its dates" {
  set_time_limit(120s)
  tab = open_still()
  store_log(tab, RideLog { text: "03/04/2024 30", order: :day_first })
  paste_log(tab, "03/04/2024 35")
  store_log(tab, RideLog { text: "2024-05-19 50", order: :day_first })
  tab.click("Keep this one")
  expect longest_day(tab) == "3 Apr 2024."
}

test "a date is read in the browser's order, unless the log shows the other" {
  set_time_limit(120s)
  (language, usual, other_log, other) =
    each(("en-US", "4 Mar", "25/04/2024 1", "3 Apr"), ("en-GB", "3 Apr", "04/25/2024 1", "4 Mar"))

  tab = open_blank_tab()
  tab.set_language(language)
  tab.visit("/")
  paste_log(tab, "03/04/2024 40")
  expect text_of(tab, "#found").ends_with("on {usual} 2024.")
  tab.type("Rides", "03/04/2024 40\n{other_log}")
  expect text_of(tab, "#found").ends_with("on {other} 2024.")
}

test "a date order that the rider has overruled stays overruled" {
  set_time_limit(120s)
  tab = open_with("03/04/2024 40\n25/04/2024 1")
  tab.click("Edit your log")
  tab.type("Dates are written", "Month, then day")
  if each(false, true) { tab.press("escape") } else { tab.click("Build my staircase") }
  tab.click("Edit your log")
  expect text_of(tab, "#found").ends_with("on 4 Mar 2024.")
}
