import random
import test_tabs { css }
import ../helpers {
  days_in, expect_to_last, imagine, log_a_ride, notices, open_file, open_still, open_with,
  paste_more, store_log, text_of,
}
import ../reading/exports { export_of, first_strava_row, second_strava_row, strava_heading }
import ../sample

with test_tabs

test "Strava's rides are added once each, in the log's zone, and move with it" {
  set_time_limit(240s)
  tab = open_still(zone: "Europe/London")
  tab.click("km")
  store_log(tab, RideLog { text: "{strava_heading}\n{first_strava_row}", zone: "Australia/Sydney" })
  export = """
    {strava_heading}
    1,"May 18, 2024, 3:00:00 AM",Out,Ride,38.00,38000.0
    {second_strava_row}
    {second_strava_row}
    4,"May 20, 2024, 9:00:00 PM",Out,Run,5.00,5000.0
    """

  paste_more(tab, export)
  expect text_of(tab, "#outcome")
    == "1 ride to add, 2 already logged, 0 left unticked. Your square goes from 1 to 2."
  expect text_of(tab, "#found").ends_with("Left out 1 activity from other sports.")
  expect tab.count(css("input[type=checkbox]")) == 0 and not tab.is_visible("Time zone")
  tab.click("Add to my log")
  expect notices(tab) == "Added 1 ride. Your square goes from 1 to 2."
  expect_to_last(tab, "2 | 100 km in 2 days of riding")
  expect days_in(tab) == ["1, 19 May 2024, 60 km", "2, 18 May 2024, 40 km"]

  paste_more(tab, export)
  expect text_of(tab, "#outcome")
    == "0 rides to add, 3 already logged, 0 left unticked. Your square stays at 2."
  expect tab.is_disabled("Add to my log")
  tab.click("Cancel")

  tab.click("Edit your log")
  tab.type("Time zone", "Europe/London")
  tab.click("Build my staircase")
  expect text_of(tab, "#totals") == "100 km in 1 day of riding"
}

test "added rides have their own unit and order of dates" {
  set_time_limit(240s)
  tab = open_with("03/04/2024 30\n25/04/2024 20")
  paste_more(tab, "04/05/2024 50")
  expect text_of(tab, "#found").ends_with("50 mi, on 4 May 2024.")
  tab.type("Rides", "04/05/2024 50\n04/26/2024 40")
  tab.type("Bare numbers are in", "kilometers")
  expect tab.value("Dates are written") == "month_first"
  tab.click("Add to my log")
  expect_to_last(tab, "4 | 105.92 mi in 4 days of riding")
  expect days_in(tab) == [
    "1, 5 Apr 2024, 31.06 mi",
    "2, 3 Apr 2024, 30 mi",
    "3, 26 Apr 2024, 24.85 mi",
    "4, 25 Apr 2024, 20 mi",
  ]
}

test "rides are added below a broken quote, and their date's plans go" {
  set_time_limit(240s)
  tab = open_with("Date,Miles,Notes\n2024-05-18,30,dry\n2024-05-19,20,\"wet")
  imagine(tab, "69", "2024-05-25")
  imagine(tab, "5", "2024-05-18")
  paste_more(tab, "2024-05-25 61\nsoon 40\n2024-05-18 0")
  expect text_of(tab, "#skipped code") == "soon 40"
  expect text_of(tab, "#found").ends_with("Left out 1 line of no distance.")
  tab.click("Add to my log")
  expect text_of(tab, "#imagined strong") == "5 mi on 18 May 2024"
  tab.click("Undo")
  expect text_of(tab, "#imagined strong") == "69 mi on 25 May 2024 | 5 mi on 18 May 2024"
  expect_to_last(
    tab,
    "2 | 91 mi in 2 days of riding | 1 line couldn’t be read. Edit your log to see why.",
  )
}

test "a ride that another tab logs before she confirms is kept" {
  set_time_limit(240s)
  tab = open_still()
  imagine(tab, "80", "2030-01-01")
  log_a_ride(tab, "30", date: "2024-05-18")
  paste_more(tab, "2024-05-19 20")
  other = open_still()
  log_a_ride(other, "40", date: "2024-05-20")
  expect text_of(tab, "#outcome").ends_with("from 2 to 3.")
  tab.click("Add to my log")
  expect text_of(other, "#totals") == "90 mi in 3 days of riding"
  expect_to_last(tab, "3 | 90 mi in 3 days of riding")
}

test "if a save that this tab missed has one of the rides, she's shown the preview again" {
  set_time_limit(240s)
  tab = open_with("2024-05-18 30")
  paste_more(tab, "2024-05-19 20\n2024-05-20 40")
  store_log(tab, RideLog { text: "2024-05-18 30\n2024-05-20 40" }, is_heard: false)
  tab.click("Add to my log")
  expect notices(tab).starts_with("Your log has just changed")
  expect text_of(tab, "#outcome").starts_with("1 ride to add, 0 already logged, 1 left unticked.")
  tab.click("Add to my log")
  expect text_of(tab, "#totals") == "90 mi in 3 days of riding"
}

test "made-up rides never pair, and a file of them begins her own log in the page's unit" {
  set_time_limit(240s)
  tab = open_still()
  imagine(tab, "80", "2030-01-01")
  tab.click("Add rides")
  open_file(tab, "{sample.sample_log.text.lines()[0]} mi")
  tab.type("Bare numbers are in", "kilometers")
  expect text_of(tab, "#outcome")
    == "1 ride to add, 0 already logged, 0 left unticked. Your square goes from 0 to 1."
  tab.click("Add to my log")
  expect text_of(tab, "#meaning, #imagined li") == "1 day of at least 1 mile"
}

test "Escape keeps what was pasted, and Cancel drops it" {
  set_time_limit(240s)
  tab = open_with("2024-05-18 30")
  paste_more(tab, "2024-05-19 20")
  tab.press("escape")
  tab.click("Add rides")
  expect tab.value("Rides") == "2024-05-19 20"
  tab.click("Cancel")
  tab.click("Add rides")
  expect tab.value("Rides") == "" and tab.is_disabled("Add to my log")
}

// The lengths run from 1 to 110 km over and over.
fn rising_ride(day: Int) -> (Text, Int) { ("Ride", (day % 110 + 1) * 1000) }

test "an export that overlaps thirty years of rides adds just the new ones" {
  set_time_limit(240s)
  tab = open_still()
  tab.click("km")
  store_log(tab, RideLog { text: export_of(10_890, rising_ride), zone: "Europe/London" })
  tab.click("Add rides")
  open_file(tab, export_of(12_100, rising_ride), name: "activities.csv")

  // 110 km comes up 99 times in the log, and 110 times in the export.
  expect text_of(tab, "#outcome")
    == "1,210 rides to add, 10,890 already logged, 0 left unticked. Your square goes from 109 to 110."
  tab.click("Add to my log")
  expect text_of(tab, "#side, #totals") == "110 | 671,550 km in 12,100 days of riding"
}

test "however two tabs take turns at adding, each ride is in the log just once" {
  set_time_limit(240s)
  tabs = [open_with("2024-05-01 1"), open_still()]
  var rng = random.new(3), days = Set.of([1]), pasted = [0, 0]
  for _ in 0..14 {
    which = rng.below(2)
    tab = tabs[which]
    if pasted[which] == 0 {
      pasted[which] = 1 + rng.below(8)
      paste_more(tab, "2024-05-0{pasted[which]} 1\n2024-05-0{pasted[which] + 1} 1")
      continue
    }

    size = days.size
    for day in pasted[which]..=pasted[which] + 1 { days.add(day) }
    expect tab.is_disabled("Add to my log") == (days.size == size)
    tab.click(if days.size == size { "Cancel" } else { "Add to my log" })
    pasted[which] = 0
    for shown in tabs {
      expect text_of(shown, "#totals") == "{days.size} mi in {days.size} days of riding"
    }
  }

  expect days.size > 5
}

test "a bare number is in the page's unit in Log a ride, and in the log's in Add rides" {
  set_time_limit(120s)
  tab = open_with("2024-05-18 10")
  tab.click("km")
  log_a_ride(tab, "100", date: "2024-05-19")
  expect text_of(tab, "#totals") == "116.09 km in 2 days of riding"
  paste_more(tab, "2024-05-20 100")
  expect tab.value("Bare numbers are in") == "miles"
  tab.click("Add to my log")
  expect text_of(tab, "#side, #totals") == "3 | 277.02 km in 3 days of riding"
}
