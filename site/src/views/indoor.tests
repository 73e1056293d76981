import test_tabs { BrowserTab, css, role }
import ../helpers {
  expect_to_last, imagine, indoor_log, log_a_ride, notices, open_file, open_still, open_with,
  paste_more, rows_of, store_log, text_of,
}
import ../reading/exports { export_of, garmin_heading, strava_heading }
import ../reading/log { RideLog }

with test_tabs

const box = "Count indoor rides"

fn headline(tab: BrowserTab) -> Text { text_of(tab, "#side, #totals, #left-out, #no-rides") }

test "unticked, the page counts just the road and remembers that, but the editor has every ride" {
  set_time_limit(240s)
  tab = open_with(indoor_log)
  expect tab.is_checked(box) and headline(tab) == "4 | 40 mi in 4 days of riding"
  tab.click(box)
  for _ in 0..2 {
    expect not tab.is_checked(box)
    expect headline(tab) == "2 | 22 mi in 3 days of riding | 2 indoor rides left out"
    expect text_of(tab, "#needed") == "1 more day of at least 3 miles"
    expect text_of(tab, "#misses span") == "20 May 2024 | 2 mi | 1 mi short"
    expect rows_of(tab, "#figures") == ["2024, 3, 22 mi, +2 to 2"]
    tab.reload()
  }

  tab.click("Edit your log")
  expect tab.value("Rides") == indoor_log
  expect text_of(tab, "#found").starts_with("Found 5 rides on 4 days.")
  tab.click("Build my staircase")
  expect text_of(tab, "#side") == "2"
  tab.click(box)
  expect headline(tab) == "4 | 40 mi in 4 days of riding"
}

// All the words on the page, and the shapes that it draws.
fn whole_page(tab: BrowserTab) -> List<Text> {
  var seen = List<Text>()
  for button in ["By date", "The square", role(:tab, "Days"), role(:tab, "Years")] {
    tab.click(button)
    tab.press_in(css("#chart"), "end")
    seen.push(
      text_of(tab, "#side, #totals, #could-be, #chart, #caption, .timeline, aside, .tables")
    )
    for path in ["#bars .long-days", "#bars .short-days", "#bars .caps", "#growth .ahead"] {
      seen.push(tab.attribute(css(path), "d") else panic("a path has no shape"))
    }
  }

  tab.type("Replay date", "1")
  seen.push(text_of(tab, "#side, #totals, #story, #then"))
  tab.click("Back to now")
  seen
}

test "unticked, the page is the one that she'd get by deleting the indoor rides" {
  set_time_limit(240s)
  tab = open_with(indoor_log)
  imagine(tab, "1", "2025-01-04")
  ticked = whole_page(tab)
  tab.click(box)
  unticked = whole_page(tab)
  store_log(tab, RideLog { text: indoor_log.lines()[..4].join("\n") })
  expect whole_page(tab) == unticked and unticked != ticked
}

test "Strava's virtual rides are left out, but not an e-bike's, or one that's only named indoor" {
  set_time_limit(240s)
  tab = open_still()
  tab.click("km")
  text = """
    {strava_heading}
    1,"May 18, 2024, 9:00:00 AM",To the indoor track,Ride,40.00,40000.0
    2,"May 19, 2024, 9:00:00 AM",Out,VirtualRide,30.00,30000.0
    3,"May 20, 2024, 9:00:00 AM",Out,E-Bike Ride,20.00,20000.0
    4,"May 21, 2024, 9:00:00 AM",Out,Virtual Run,5.00,5000.0
    """

  store_log(tab, RideLog { text, zone: "UTC" })
  expect headline(tab) == "3 | 90 km in 3 days of riding"
  tab.click(box)
  expect headline(tab) == "2 | 60 km in 2 days of riding | 1 indoor ride left out"
}

test "a log with no indoor ride has no checkbox, and the choice waits for one that has" {
  set_time_limit(240s)
  tab = open_still()
  expect not tab.is_visible(box)
  store_log(tab, RideLog { text: indoor_log })
  tab.click(box)
  store_log(tab, RideLog { text: "2024-05-18, 30 mi, indoor" })
  expect not tab.is_visible(box) and headline(tab) == "1 | 30 mi in 1 day of riding"
  store_log(tab, RideLog { text: indoor_log })
  expect tab.is_visible(box) and not tab.is_checked(box)
}

test "the box changes what an imagined ride helps in every tab, and not the ride or the log" {
  set_time_limit(240s)
  tab = open_with(indoor_log)
  imagine(tab, "1", "2024-05-20")
  saved = (tab.stored(:local, "log"), tab.stored(:local, "imagined"))
  other = open_still()
  for (ticker, expected) in [
    (other, "3 imagined | Takes that day to 3 mi. Helps target 3."),
    (tab, "Takes that day to 11 mi. Helps target 11."),
  ] {
    ticker.click(box)
    for shown in [tab, other] {
      expect text_of(shown, "#could-be, #imagined small") == expected and notices(shown) == ""
    }

    expect (tab.stored(:local, "log"), tab.stored(:local, "imagined")) == saved
  }
}

test "if all the rides are left out, the square is 0 until she logs one" {
  set_time_limit(240s)
  tab = open_with("{garmin_heading}\nIndoor Cycling,2024-05-20,Turbo,8")
  tab.click(box)
  expect headline(tab) == "0 | 0 mi in 0 days of riding | 1 indoor ride left out"
  log_a_ride(tab, "5", date: "2024-05-21")
  expect notices(tab) == "Added 1 ride. Your square goes from 0 to 1."
  expect headline(tab) == "1 | 5 mi in 1 day of riding | 1 indoor ride left out"
  tab.click(box)
  expect headline(tab) == "2 | 13 mi in 2 days of riding"
}

fn open_unticked() -> BrowserTab {
  tab = open_with(indoor_log)
  tab.click(box)
  tab
}

const more = "{garmin_heading}\nIndoor Cycling,2025-02-01,Turbo,10\nRoad Cycling,2025-02-02,Out,3"

test "unticked, an indoor ride is added and stays indoor, but doesn't grow the square" {
  set_time_limit(240s)
  tab = open_unticked()
  paste_more(tab, more)
  expect text_of(tab, "#outcome")
    == "2 rides to add, 0 already logged, 0 left unticked. Your square goes from 2 to 3."
  tab.click("Add to my log")
  expect notices(tab) == "Added 2 rides. Your square goes from 2 to 3."
  expect_to_last(tab, "3 | 25 mi in 4 days of riding")
  expect text_of(tab, "#left-out") == "3 indoor rides left out"
  tab.click(box)
  expect headline(tab) == "5 | 53 mi in 6 days of riding"
}

test "unticked, the indoor rides that are logged aren't added again" {
  set_time_limit(240s)
  tab = open_unticked()
  export = "{strava_heading}\n7,2025-03-01 9:00,Zwift,Virtual Ride,30,30000"
  paste_more(tab, export)
  expect text_of(tab, "#outcome").ends_with("Your square stays at 2.")
  tab.click("Add to my log")
  paste_more(tab, "{indoor_log}\n{export}")
  expect text_of(tab, "#outcome")
    == "0 rides to add, 1 already logged, 5 left unticked. Your square stays at 2."
  expect tab.texts(css("#checklist b, #checklist small"))[..6] == [
    "10 mi indoors on 4 Jan 2025",
    "Probably the logged 10 mi indoors.",
    "2 mi on 20 May 2024",
    "Probably the logged 2 mi. That day has 2 mi in 1 ride.",
    "8 mi indoors on 20 May 2024",
    "Probably the logged 8 mi indoors. That day has 2 mi in 1 ride.",
  ]
}

test "an indoor ride only removes its date's plans while it counts, whether it's added or built" {
  set_time_limit(240s)
  (is_ticked, is_built) = (each(true, false), each(true, false))
  tab = if is_ticked { open_with(indoor_log) } else { open_unticked() }
  imagine(tab, "7", "2025-02-01")
  imagine(tab, "6", "2025-02-02")
  imagine(tab, "5", "2024-05-20")
  tab.click(if is_built { "Edit your log" } else { "Add rides" })
  tab.type("Rides", if is_built { "{indoor_log}\n{more}" } else { more })
  tab.click(if is_built { "Build my staircase" } else { "Add to my log" })
  expect text_of(tab, "#imagined strong")
    == if is_ticked { "5 mi on 20 May 2024" } else { "5 mi on 20 May 2024 | 7 mi on 1 Feb 2025" }
}

// It's 40 km on the road or 100 km on the trainer, by turns.
fn road_or_trainer(day: Int) -> (Text, Int) {
  if day % 2 == 0 { ("Ride", 40_000) } else { ("Virtual Ride", 100_000) }
}

test "thirty years of rides are unticked, and added to from an export that overlaps them" {
  set_time_limit(240s)
  tab = open_still()
  tab.click("km")
  store_log(tab, RideLog { text: export_of(11_000, road_or_trainer), zone: "Europe/London" })
  tab.click(box)
  tab.click("Add rides")
  open_file(tab, export_of(12_000, road_or_trainer), name: "activities.csv")
  expect text_of(tab, "#outcome")
    == "1,000 rides to add, 11,000 already logged, 0 left unticked. Your square stays at 40."
  tab.click("Add to my log")
  expect headline(tab) == "40 | 240,000 km in 6,000 days of riding | 6,000 indoor rides left out"
  tab.click(box)
  expect headline(tab) == "100 | 840,000 km in 12,000 days of riding"
}

test "a sport under Activity counts beside a column of types" {
  set_time_limit(240s)
  tab = open_still()
  tab.click("Paste your log")
  tab.type(
    "Rides",
    """
      Date,Activity,Type,Miles
      2024-05-17,Cycling,Endurance,30
      2024-05-18,Running,Race,13.1
      2024-05-19,Indoor Cycling,Intervals,20
      2024-05-20,Running,Road,5
      2024-05-21,Cycling,Indoor,10
      """,
  )

  expect text_of(tab, "#found").ends_with("Left out 2 activities from other sports.")
  tab.click("Build my staircase")
  expect headline(tab) == "3 | 60 mi in 3 days of riding"
  tab.click(box)
  expect headline(tab) == "1 | 30 mi in 1 day of riding | 2 indoor rides left out"
}
