import json
import test_tabs { BrowserTab, role }
import ../helpers {
  build_again, days_in, expect_to_last, open_still, open_with, paste_log, paste_more, store_log,
  text_of,
}
import ../reading/exports { first_strava_row, second_strava_row, strava_heading }
import ../reading/log { RideLog }

with test_tabs

const weekend = "{strava_heading}\n{first_strava_row}\n{second_strava_row}"

fn paste_weekend(zone: Str) -> BrowserTab {
  tab = open_still(zone: zone)
  tab.click("km")
  paste_log(tab, weekend)
  tab
}

test "Strava's rides land on the days that the browser's zone had" {
  set_time_limit(120s)
  tab = paste_weekend("Australia/Sydney")
  tab.click("Build my staircase")
  expect text_of(tab, "#side, #totals") == "2 | 100 km in 2 days of riding"
  expect days_in(tab) == ["1, 19 May 2024, 60 km", "2, 18 May 2024, 40 km"]
}

test "a log keeps its zone wherever the browser is, until the rider chooses another" {
  set_time_limit(120s)
  home = paste_weekend("Australia/Sydney")
  expect home.value("Time zone") == "Australia/Sydney"
  home.click("Build my staircase")
  home.close()

  tab = open_still(zone: "Europe/London")
  expect text_of(tab, "#side, #totals") == "2 | 100 km in 2 days of riding"
  tab.click("Edit your log")
  expect tab.value("Time zone") == "Australia/Sydney"
  tab.type("Time zone", "lond")
  tab.click(role(:option, "Europe/London"))
  tab.click("Build my staircase")
  expect text_of(tab, "#side, #totals") == "1 | 100 km in 1 day of riding"
}

test "a zone that doesn't exist can't be used, even if the log has other rides" {
  set_time_limit(120s)
  tab = paste_weekend("Australia/Sydney")
  tab.type("Rides", "2024-05-01 9\n{weekend}")
  for name in ["Mars/Olympus", ""] {
    tab.type("Time zone", name)
    tab.press_in("Time zone", "enter")
    expect tab.is_disabled("Build my staircase") and tab.stored(:local, "log") is none
    expect text_of(tab, "#zone-hint") == "Type a large city, and pick its zone."
  }

  // Without Strava's rows the zone is neither shown nor saved, and doesn't stand in the way.
  tab.type("Rides", "2024-05-01 9")
  expect not tab.is_visible("Time zone")
  tab.click("Build my staircase")
  expect tab.stored(:local, "log")
    == json.encode(RideLog { text: "2024-05-01 9", unit: :kilometers, order: :month_first })
}

test "a log that was saved without a zone follows the browser's, until it's built" {
  set_time_limit(120s)
  saved = "\{\"text\":{json.encode(Text(weekend))},\"unit\":\"miles\",\"order\":\"day_first\"}"
  london = open_still(zone: "Europe/London")
  london.store(:local, "log", saved)
  expect text_of(london, "#side") == "1"
  london.close()

  // A browser's tabs share its zone, so these take turns.
  tab = open_still(zone: "Australia/Sydney")
  expect text_of(tab, "#side") == "2"

  // Showing the zone isn't an edit, so there's nothing to ask about.
  tab.click("Edit your log")
  expect tab.value("Time zone") == "Australia/Sydney"
  tab.reload()
  expect tab.browser_messages() == [] and tab.stored(:local, "log") == saved

  build_again(tab)
  tab.close()
  expect text_of(open_still(zone: "Europe/London"), "#side") == "2"
}

test "a change of zone is kept by Escape, and dropped by Cancel" {
  set_time_limit(120s)
  tab = paste_weekend("Australia/Sydney")
  tab.click("Build my staircase")
  tab.click("Edit your log")
  tab.type("Time zone", "Europe/London")
  tab.press_in("Rides", "escape")
  tab.click("Edit your log")
  expect tab.value("Time zone") == "Europe/London"
  tab.click("Cancel")
  tab.click("Edit your log")
  expect tab.value("Time zone") == "Australia/Sydney"
}

test "a log with no zone takes the one that she chooses, once she confirms" {
  set_time_limit(240s)
  tab = if each(true, false) { open_still() } else { open_with("2024-05-01 1") }
  saved = tab.stored(:local, "log")
  paste_more(tab, "2024-05-02 1\n{strava_heading}\n{second_strava_row}")
  expect tab.value("Time zone") == "UTC"
  tab.type("Time zone", "Mars/Olympus")
  expect tab.is_disabled("Add to my log")
  tab.type("Time zone", "sydn")
  tab.click(role(:option, "Australia/Sydney"))
  expect tab.stored(:local, "log") == saved
  tab.click("Add to my log")
  expect json.decode<RideLog>(tab.stored(:local, "log") else "").zone == "Australia/Sydney"
  expect days_in(tab)[0] == "1, 19 May 2024, 37.28 mi"
}

test "a zone that would move the rides of an old log is refused" {
  set_time_limit(240s)
  tab = open_still(zone: "Australia/Sydney")
  store_log(tab, RideLog { text: "{strava_heading}\n{second_strava_row}" })
  paste_more(tab, "{strava_heading}\n{first_strava_row}")
  tab.type("Time zone", "Europe/London")
  expect text_of(tab, "#zone-note").starts_with("That zone would change")
  expect tab.is_disabled("Add to my log")
  tab.type("Time zone", "Australia/Brisbane")
  tab.click("Add to my log")
  expect_to_last(tab, "2 | 62.13 mi in 2 days of riding")
}

test "the zone that she chose is kept by Escape, and dropped by Cancel" {
  set_time_limit(120s)
  tab = open_with("2024-05-01 7")
  export = "{strava_heading}\n{second_strava_row}"
  paste_more(tab, export)
  tab.type("Time zone", "Australia/Sydney")
  tab.press_in("Rides", "escape")
  tab.click("Add rides")
  expect tab.value("Time zone") == "Australia/Sydney"
  expect text_of(tab, "#found").ends_with("37.28 mi, on 19 May 2024.")
  tab.click("Cancel")
  paste_more(tab, export)
  expect tab.value("Time zone") == "UTC"
  expect text_of(tab, "#found").ends_with("37.28 mi, on 18 May 2024.")
}
