import test_tabs { BrowserTab, css, role }
import ../reading/log { RideLog }
import ../helpers {
  garmin_heading, imagine, indoor_log, log_a_ride, notices, open_still, open_with, rows_of,
  store_log, strava_heading, text_of,
}

with test_tabs

const box = "Count indoor rides"

fn headline(tab: BrowserTab) -> Text { text_of(tab, "#side, #totals, #left-out, #no-rides") }

test "unticked, the page counts just the road and remembers that, but the editor has every ride" {
  set_time_limit(240s)
  tab = open_with(indoor_log)
  expect tab.is_checked(box) and headline(tab) == "4 | 40 mi in 4 days of riding"
  tab.click(box)
  for _ in 0..2 {
    expect not tab.is_checked(box)
    expect headline(tab) == "2 | 22 mi in 3 days of riding | 2 indoor rides left out"
    expect text_of(tab, "#needed") == "1 more day of at least 3 miles"
    expect text_of(tab, "#misses span") == "20 May 2024 | 2 mi | 1 mi short"
    expect rows_of(tab, "#figures") == ["2024, 3, 22 mi, +2 to 2"]
    tab.reload()
  }

  tab.click("Edit your log")
  expect tab.value("Rides") == indoor_log
  expect text_of(tab, "#found").starts_with("Found 5 rides on 4 days.")
  tab.click("Build my staircase")
  expect text_of(tab, "#side") == "2"
  tab.click(box)
  expect headline(tab) == "4 | 40 mi in 4 days of riding"
}

// All the words on the page, and the shapes that it draws.
fn whole_page(tab: BrowserTab) -> List<Text> {
  var seen = List<Text>()
  for button in ["By date", "The square", role(:tab, "Days"), role(:tab, "Years")] {
    tab.click(button)
    tab.press_in(css("#chart"), "end")
    seen.push(
      text_of(tab, "#side, #totals, #could-be, #chart, #caption, .timeline, aside, .tables")
    )
    for path in ["#bars .long-days", "#bars .short-days", "#bars .caps", "#growth .ahead"] {
      seen.push(tab.attribute(css(path), "d") else panic("a path has no shape"))
    }
  }

  tab.type("Replay date", "1")
  seen.push(text_of(tab, "#side, #totals, #story, #then"))
  tab.click("Back to now")
  seen
}

test "unticked, the page is the one that she'd get by deleting the indoor rides" {
  set_time_limit(240s)
  tab = open_with(indoor_log)
  imagine(tab, "1", "2025-01-04")
  ticked = whole_page(tab)
  tab.click(box)
  unticked = whole_page(tab)
  store_log(tab, RideLog { text: indoor_log.lines()[..4].join("\n") })
  expect whole_page(tab) == unticked and unticked != ticked
}

test "Strava's virtual rides are left out, but not an e-bike's, or one that's only named indoor" {
  set_time_limit(240s)
  tab = open_still()
  tab.click("km")
  text = """
    {strava_heading}
    1,"May 18, 2024, 9:00:00 AM",To the indoor track,Ride,40.00,40000.0
    2,"May 19, 2024, 9:00:00 AM",Out,VirtualRide,30.00,30000.0
    3,"May 20, 2024, 9:00:00 AM",Out,E-Bike Ride,20.00,20000.0
    4,"May 21, 2024, 9:00:00 AM",Out,Virtual Run,5.00,5000.0
    """

  store_log(tab, RideLog { text, zone: "UTC" })
  expect headline(tab) == "3 | 90 km in 3 days of riding"
  tab.click(box)
  expect headline(tab) == "2 | 60 km in 2 days of riding | 1 indoor ride left out"
}

test "a log with no indoor ride has no checkbox, and the choice waits for one that has" {
  set_time_limit(240s)
  tab = open_still()
  expect not tab.is_visible(box)
  store_log(tab, RideLog { text: indoor_log })
  tab.click(box)
  store_log(tab, RideLog { text: "2024-05-18, 30 mi, indoor" })
  expect not tab.is_visible(box) and headline(tab) == "1 | 30 mi in 1 day of riding"
  store_log(tab, RideLog { text: indoor_log })
  expect tab.is_visible(box) and not tab.is_checked(box)
}

test "the box changes what an imagined ride helps in every tab, and not the ride or the log" {
  set_time_limit(240s)
  tab = open_with(indoor_log)
  imagine(tab, "1", "2024-05-20")
  saved = (tab.stored(:local, "log"), tab.stored(:local, "imagined"))
  other = open_still()
  for (ticker, expected) in [
    (other, "3 imagined | Takes that day to 3 mi. Helps target 3."),
    (tab, "Takes that day to 11 mi. Helps target 11."),
  ] {
    ticker.click(box)
    for shown in [tab, other] {
      expect text_of(shown, "#could-be, #imagined small") == expected and notices(shown) == ""
    }

    expect (tab.stored(:local, "log"), tab.stored(:local, "imagined")) == saved
  }
}

test "if all the rides are left out, the square is 0 until she logs one" {
  set_time_limit(240s)
  tab = open_with("{garmin_heading}\nIndoor Cycling,2024-05-20,Turbo,8")
  tab.click(box)
  expect headline(tab) == "0 | 0 mi in 0 days of riding | 1 indoor ride left out"
  log_a_ride(tab, "5", date: "2024-05-21")
  expect notices(tab) == "Added 1 ride. Your square goes from 0 to 1."
  expect headline(tab) == "1 | 5 mi in 1 day of riding | 1 indoor ride left out"
  tab.click(box)
  expect headline(tab) == "2 | 13 mi in 2 days of riding"
}
