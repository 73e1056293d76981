import test_tabs { BrowserTab, css }
import time { Date }
import ../helpers { expect_to_last, notices, open_file, open_still, paste_more, store_log, text_of }
import ../reading/exports { first_strava_row, strava_heading }
import ../reading/log { RideLog }

with test_tabs

fn open_on(text: Str) -> BrowserTab {
  tab = open_still()
  store_log(tab, RideLog { text })
  tab
}

fn ticked(tab: BrowserTab) -> Text { text_of(tab, "#checklist li:has(:checked) b") }

fn toggle(tab: BrowserTab, ride: Str) { tab.click(css("#checklist b", showing: ride)) }

test "a second Strava ride of the same length starts ticked" {
  set_time_limit(240s)
  tab = open_still()
  tab.click("km")
  store_log(tab, RideLog { text: "{strava_heading}\n{first_strava_row}", zone: "Australia/Sydney" })
  paste_more(tab, "{strava_heading}\n" + `3,"May 18, 2024, 5:00:00 AM",Back,Ride,40.00,40000.0`)
  expect ticked(tab) == "40 km on 18 May 2024"
  toggle(tab, "40 km")
  expect text_of(tab, "#outcome").starts_with("0 rides to add, 0 already logged, 1 left unticked.")
  expect tab.is_disabled("Add to my log")
}

const commute = """
  Activity Type,Date,Title,Distance
  Road Cycling,2024-05-18 07:30:00,"In","10.30"
  Road Cycling,2024-05-18 17:30:00,"Home","10.10"
  """

test "the closer of two rides starts unticked, and the rider has the last word" {
  set_time_limit(240s)
  tab = open_on("2024-05-18 10")
  paste_more(tab, commute)
  expect ticked(tab) == "10.3 mi on 18 May 2024"
  expect tab.texts(css("#checklist small"))
    == ["That day has 10 mi in 1 ride.", "Probably the logged 10 mi. That day has 10 mi in 1 ride."]

  ticks_both = each(false, true)
  if ticks_both { toggle(tab, "10.1 mi") }
  tab.click("Add to my log")
  expect notices(tab) == if ticks_both { "Added 2 rides." } else { "Added 1 ride." }
  expect_to_last(tab, "1 | {if ticks_both { "30.4" } else { "20.3" }} mi in 1 day of riding")
  paste_more(tab, commute)
  expect ticked(tab) == "" and tab.is_disabled("Add to my log")
}

test "the list is newest first, and leaves out a ride on a free date" {
  set_time_limit(240s)
  tab = open_on("2024-05-18 100\n2024-05-19 100\n2024-05-20 62")
  more = "2024-05-18 95\n2024-05-19 94.99\n2024-05-20 100 km\n2024-05-21 100"
  paste_more(tab, more)
  expect tab.texts(css("#checklist b"))
    == ["62.13 mi on 20 May 2024", "94.99 mi on 19 May 2024", "95 mi on 18 May 2024"]
  expect ticked(tab) == "94.99 mi on 19 May 2024"
  expect text_of(tab, "#outcome")
    == "2 rides to add, 0 already logged, 2 left unticked. Your square goes from 3 to 4."

  // Cancel drops this tick too.
  toggle(tab, "95 mi")
  tab.click("Cancel")
  expect_to_last(tab, "3 | 262 mi in 3 days of riding")
  paste_more(tab, more)
  tab.click("Add to my log")
  expect_to_last(tab, "4 | 456.99 mi in 4 days of riding")
}

test "of two pairs that are as close, the one with the shortest ride is made" {
  set_time_limit(240s)
  tab = open_on("2024-05-18 100\n2024-05-18 95")
  more = "2024-05-18 101\n2024-05-18 99\n2024-05-18 101"
  paste_more(tab, more)
  expect ticked(tab) == "101 mi on 18 May 2024 | 101 mi on 18 May 2024"
  expect tab.texts(css("#checklist small"))[1]
    == "Probably the logged 100 mi. That day has 195 mi in 2 rides."
  tab.click("Add to my log")
  expect_to_last(tab, "1 | 397 mi in 1 day of riding")
  paste_more(tab, more)
  expect ticked(tab) == "" and tab.is_disabled("Add to my log")
}

test "the square follows the ticks, which stay with their rides as the text and the log change" {
  set_time_limit(240s)
  tab = open_on("2024-05-18 1.5\n2024-05-19 9")
  paste_more(tab, "2024-05-18 1.5")
  expect text_of(tab, "#outcome").ends_with("Your square stays at 1.")
  toggle(tab, "1.5 mi")
  expect text_of(tab, "#outcome").ends_with("Your square goes from 1 to 2.")
  tab.type("Rides", "2024-05-19 9\n2024-05-18 1.5")
  store_log(tab, RideLog { text: "2024-05-17 1\n2024-05-18 1.5\n2024-05-19 9" })
  expect ticked(tab) == "1.5 mi on 18 May 2024"
  tab.click("Add to my log")
  expect text_of(tab, "#side, #totals") == "2 | 13 mi in 3 days of riding"
}

test "on a phone, the oldest of thirty years of probable rides can be reached and ticked" {
  set_time_limit(240s)
  text = List.filled_by(11_000, i => "{Date.from_day_number(9000 + i)} 10").join("\n")
  tab = open_on(text)
  tab.resize(360, 740)
  tab.click("Add rides")
  open_file(tab, text)
  expect not tab.overflows_horizontally(css("html, dialog, .fields, #checklist"))
  tab.scroll_by(css("#checklist"), 0.0, 2_000_000.0)
  toggle(tab, "10 mi on 23 Aug 1994")
  expect text_of(tab, "#outcome")
    .starts_with("1 ride to add, 0 already logged, 10,999 left unticked.")
  tab.click("Add to my log")
  expect text_of(tab, "#totals") == "110,010 mi in 11,000 days of riding"
}

test "the counts, the square and the buttons are in view as she ticks either end of a long list" {
  set_time_limit(240s)
  (width, height) = each((1280, 800), (390, 800), (740, 360))
  text = List.filled_by(100, i => "{Date.from_day_number(19_723 + i)} 10").join("\n")
  tab = open_on(text)
  tab.resize(width, height)
  tab.click("Add rides")
  tab.paste("Rides", text)
  for (ride, outcome) in [
    ("9 Apr 2024", "1 ride to add, 0 already logged, 99 left unticked."),
    ("on 1 Jan 2024", "2 rides to add, 0 already logged, 98 left unticked."),
  ] {
    toggle(tab, ride)
    expect text_of(tab, "#outcome") == "{outcome} Your square stays at 10."
    frame = tab.bounding_box(css("dialog"))
    expect frame.y >= 0.0 and frame.y + frame.height <= F64(height)
    for part in [css("#checklist b", showing: ride), css("#outcome"), "Cancel", "Add to my log"] {
      box = tab.bounding_box(part)
      expect box.y >= frame.y and box.y + box.height <= frame.y + frame.height
    }

    tab.scroll_by(css("#checklist"), 0.0, 20_000.0)
  }
}
