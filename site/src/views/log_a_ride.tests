import tasks
import test_tabs { css, wait }
import ../helpers {
  expect_to_last, imagine, log_a_ride, notices, open_still, open_with, paste_log, store_log,
  text_of,
}
import ../reading/exports { first_strava_row, strava_heading }
import ../reading/log { RideLog }

with test_tabs

fn sleep_until(moment: Str) {
  _ = tasks.sleep((time.parse(moment) else panic("that isn't a moment")) - Clock.now())
}

test "today's ride goes below a Strava export, and a second just like it is added too" {
  set_time_limit(120s)
  sleep_until("2027-03-01T12:00:00Z")
  tab = open_still()
  tab.click("km")
  store_log(tab, RideLog { text: "{strava_heading}\n{first_strava_row}", zone: "Australia/Sydney" })

  log_a_ride(tab, "62.5")
  expect notices(tab) == "Added 1 ride. Your square goes from 1 to 2."
  expect_to_last(tab, "2 | 102.5 km in 2 days of riding")
  log_a_ride(tab, "62.5")
  expect notices(tab) == "Added 1 ride."
  expect_to_last(tab, "2 | 165 km in 2 days of riding")
  tab.click("Edit your log")
  expect tab.value("Rides").ends_with("\nDate Distance\n2027-03-01 62.5 km\n2027-03-01 62.5 km\n")
}

test "0, a future date and what a log would refuse can't be logged" {
  set_time_limit(120s)
  sleep_until("2027-03-01T12:00:00Z")
  tab = open_still()
  tab.click("Log a ride")
  for (distance, date, advice) in [
    ("", "2027-03-01", "In miles"),
    ("0", "2027-03-01", "A ride has to be longer"),
    ("-5", "2027-03-01", "Give a distance"),
    ("1,200", "2027-03-01", "That comma"),
    ("45m", "2027-03-01", "Write mi or km"),
    ("5000.01", "2027-03-01", "That's over 5,000"),
    ("30", "2027-03-02", "That date hasn’t come"),
    ("30", "", "Give the date"),
  ] {
    tab.type("Distance ridden", distance)
    tab.type("Date ridden", date)
    tab.press_in("Distance ridden", "enter")
    expect text_of(tab, "#to-log").starts_with(advice) and tab.is_disabled("Save to my log")
  }

  expect tab.stored(:local, "log") is none
  tab.type("Distance ridden", "100,5840 km")
  tab.type("Date ridden", "2027-03-01")
  expect text_of(tab, "#to-log") == "Adds 62.5 mi on 1 Mar 2027."
}

test "the date starts as the rider's own today, even on a page that was left open overnight" {
  set_time_limit(120s)
  sleep_until("2027-03-01T12:59:50Z")
  tab = open_still(zone: "Australia/Sydney")
  tab.set_frame_rate(1)
  tab.click("Log a ride")
  expect tab.value("Date ridden") == "2027-03-01"
  tab.click("Cancel")
  wait(20s)
  tab.click("Log a ride")
  expect tab.value("Date ridden") == "2027-03-02"
}

test "on the made-up log, hers begins with just that ride, and nothing is imagined" {
  set_time_limit(120s)
  tab = open_still()
  imagine(tab, "80", "2030-01-01")
  log_a_ride(tab, "30", date: "2024-05-18")
  expect notices(tab) == "Added 1 ride. Your square goes from 0 to 1."
  expect tab.count(css("#imagined li")) == 0
  expect_to_last(tab, "1 | 30 mi in 1 day of riding")
}

test "logging a ride removes just that date's plans, and Undo leaves the log alone" {
  set_time_limit(120s)
  tab = open_with("2024-05-18 30")
  imagine(tab, "69", "2024-05-25")
  imagine(tab, "5", "2024-05-18")
  log_a_ride(tab, "61", date: "2024-05-25")
  expect text_of(tab, "#imagined strong") == "5 mi on 18 May 2024"
  tab.click("Undo")
  expect text_of(tab, "#imagined strong") == "69 mi on 25 May 2024 | 5 mi on 18 May 2024"
  expect text_of(tab, "#totals") == "91 mi in 2 days of riding"
}

test "what another tab saved is kept, even if this one didn't hear of it" {
  set_time_limit(120s)
  tab = if each(true, false) { open_still() } else { open_with("2024-05-18 30") }
  store_log(tab, RideLog { text: "2024-05-18 30\n2024-05-20 40" }, is_heard: false)
  log_a_ride(tab, "20", date: "2024-05-19")
  expect notices(tab) == "Added 1 ride. Your square goes from 2 to 3."
  expect text_of(tab, "#totals") == "90 mi in 3 days of riding"
}

test "with an unbuilt edit waiting, the rider chooses between the versions" {
  set_time_limit(120s)
  tab = open_with("2024-05-18 30")
  paste_log(tab, "2024-05-18 35")
  tab.press_in("Rides", "escape")
  log_a_ride(tab, "20", date: "2024-05-19")
  tab.click("Edit your log")
  expect tab.is_visible("Rides have been added to your log since this edit began.")
  expect tab.value("Rides") == "2024-05-18 35" and tab.is_disabled("Build my staircase")
  (choice, totals) =
    each(("Use that version", "50 mi in 2 days"), ("Keep this one", "35 mi in 1 day"))
  tab.click(choice)
  tab.click("Build my staircase")
  expect text_of(tab, "#totals") == "{totals} of riding"
}
