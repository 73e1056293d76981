import ../rules/helpers { ride }
import ../rules/recorded { Activity, Recorded }
import ./entries { Entry, quoted }
import ./exports { strava_heading }
import ./log { RideLog }
import ./reading { Reading, Skipped }

// A ride of 25 miles.
fn row(start: Str) -> Text { "1,{quoted(start)},Out,Ride,40.23,40233.6" }

fn read_in(zone_name: Str, lines: [Text]) -> Reading {
  RideLog { text: lines.join("\n"), zone: zone_name }.read()
}

// The clocks of these places are modeled from their laws since 2008, and not from the tz database.
table Place  | zone_name: Str        | winter_minutes: Int {
  sydney     | "Australia/Sydney"    | 600
  london     | "Europe/London"       | 0
  california | "America/Los_Angeles" | -480
  nepal      | "Asia/Kathmandu"      | 345
  kiribati   | "Pacific/Kiritimati"  | 840
}

// The first Sunday from this day on, at this hour, in minutes since 1970.
fn sunday(year: Int, month: Int, day: Int, hour: Int) -> Int {
  first = Date { year, month, day }
  (first.day_number() + 7 - first.weekday()) * 1440 + hour * 60
}

// The minutes at which summer time begins and ends in this year, by a clock that's left on
// winter's.
fn Place.summer(self, year: Int) -> (Int, Int) {
  match self {
    :sydney => (sunday(year, 10, 1, 2), sunday(year, 4, 1, 2))
    :london => (sunday(year, 3, 25, 1), sunday(year, 10, 25, 1))
    :california => (sunday(year, 3, 8, 2), sunday(year, 11, 1, 1))
    :nepal | :kiribati => (0, 0)
  }
}

fn Place.date_at(self, utc_minute: Int) -> Date {
  winter = utc_minute + @winter_minutes
  (begins, ends) = @summer(Date.from_day_number(winter / 1440).year)
  is_summer = if begins <= ends { begins <= winter < ends } else { not (ends <= winter < begins) }
  Date.from_day_number((winter + 60 * Int(is_summer)) / 1440)
}

type TimeStyle = american | narrow_space | british | spreadsheet | iso

fn TimeStyle.write(self, utc_minute: Int) -> Text {
  date = Date.from_day_number(utc_minute / 1440)
  month = time.month_names[date.month - 1].first_bytes(3)
  (hour, minute) = (utc_minute / 60 % 24, (utc_minute % 60).zero_pad(2))
  american = "{month} {date.day}, {date.year}, {(hour + 11) % 12 + 1}:{minute}:59"
  half = if hour < 12 { "AM" } else { "PM" }
  match self {
    :american => "{american} {half}"
    :narrow_space => "{american}\u{202f}{half}"
    :british => "{date.day} {month} {date.year}, {hour.zero_pad(2)}:{minute}:00"
    :spreadsheet => "{date.day}/{date.month}/{date.year} {hour}:{minute}"
    :iso => "{date}T{hour.zero_pad(2)}:{minute}:59.999Z"
  }
}

fn expect_own_days(place: Place, style: TimeStyle, utc_minutes: [Int]) {
  found =
    read_in(place.zone_name, [Text(strava_heading)] + utc_minutes.map(at => row(style.write(at))))
  expect found.rides() == utc_minutes.map(at => ride("{place.date_at(at)}", 25.0))
}

// These are the years from 2009 to 2069.
type DayNumber = Int where 14_245 <= it <= 36_524

test "a Strava ride counts on the date that the zone's clocks showed as it began" (
  place: Place,
  style: TimeStyle,
  day: DayNumber,
) {
  // These are the two minutes on either side of each quarter hour, since any may be a midnight.
  expect_own_days(place, style, List.filled_by(192, at => day * 1440 + at / 2 * 15 - at % 2))
}

test "that holds on the nights around each change of the clocks" {
  place = each(Place.sydney, Place.london, Place.california)
  (begins, ends) = place.summer(each(2009, 2024, 2060))
  for change in [begins, ends] {
    expect_own_days(place, :american, List.filled_by(192, at => change + (at - 96) * 30))
  }
}

test "any other date counts as it's written, in every zone" (place: Place, entry: Entry) {
  top = each("", "Date;Miles", "Activity Type;Activity Date;Distance")
  start = if top.starts_with("Activity") { "Ride;" } else { "" }
  found = read_in(place.zone_name, [top, "{start}{entry.date_text(:day_first)};25"])
  expect found.rides() == [ride("{Date.from_day_number(entry.day)}", 25.0)]
}

test "an evening ride in UTC is the next morning's in Sydney, however its time is written" {
  second = each(
    "May 18, 2024, 9:00:00 PM",
    "18 May 2024, 21:00:00",
    "May 18, 2024, 9:00:00\u{202f}PM",
    "May 18, 2024, 9:00 p.m.",
    "2024-05-18 21:00:00 UTC",
    "2024-05-18T13:00:00-08:00",
  )

  expect read_in("Australia/Sydney", [strava_heading, row("May 18, 2024, 3:00:00 AM"), row(second)])
      .rides()
    == [ride("2024-05-18", 25.0), ride("2024-05-19", 25.0)]
}

test "summer time, the hours of twelve and the new year are all followed" {
  (zone_name, start, day) = each(
    ("America/Los_Angeles", "Jan 15, 2024, 7:30:00 AM", "2024-01-14"),
    ("America/Los_Angeles", "Jul 15, 2024, 7:30:00 AM", "2024-07-15"),
    ("America/Los_Angeles", "May 18, 2024, 12:30:00 AM", "2024-05-17"),
    ("America/Los_Angeles", "May 18, 2024, 12:30:00 PM", "2024-05-18"),
    ("Australia/Sydney", "Dec 31, 2023, 1:00:00 PM", "2024-01-01"),
    // Until 2007, summer time there began in April.
    ("America/Los_Angeles", "Mar 20, 2006, 7:30:00 AM", "2006-03-19"),
  )

  expect read_in(zone_name, [strava_heading, row(start)]).rides() == [ride(day, 25.0)]
}

test "only the rows under Strava's heading are moved" {
  plain = "2023-12-31T13:00:00Z,60"
  lines: List<Text> = [plain, strava_heading, row("Dec 31, 2023, 1:00:00 PM"), "Date,Miles", plain]
  expect read_in("Australia/Sydney", lines).rides()
    == [ride("2023-12-31", 60.0), ride("2024-01-01", 25.0), ride("2023-12-31", 60.0)]
}

test "a Strava row with no time keeps its date" (place: Place) {
  expect read_in(place.zone_name, [strava_heading, row(each("May 18, 2024", "2024-05-18 "))])
      .rides()
    == [ride("2024-05-18", 25.0)]
}

test "a Strava row with an unreadable time is reported" {
  clock = each("25:00:00", "9:60:00 PM", "13:00:00 AM", "9:00:00 XM", "9.00", "9:00 PST", "noon")
  found = read_in("Australia/Sydney", [strava_heading, row("May 18, 2024, {clock}")])
  expect found.rides() == [] and found.skipped == [Skipped { line: 2, problem: :unclear_time }]
}

test "a ride that's moved off the end of the calendar is reported" {
  (zone_name, start) =
    each(("Australia/Sydney", "9999-12-31 23:00"), ("America/Los_Angeles", "0000-01-01 01:00"))
  expect read_in(zone_name, [strava_heading, row(start)]).skipped
    == [Skipped { line: 2, problem: :no_date }]
}

test "without a known zone, a Strava row is reported and isn't left in UTC" {
  text = "{strava_heading}\n{row("May 18, 2024, 9:00:00 PM")}"
  found = RideLog { text, zone: each(none, "Mars/Olympus", "") }.read()
  expect found.rides() == [] and found.skipped == [Skipped { line: 2, problem: :no_zone }]
}

test "Strava's dates settle the order of day and month before a zone is chosen" {
  log = RideLog { text: "{strava_heading}\n{row("04/25/2024 21:00")}" }
  expect log.likelier_order() == :month_first and log.depends_on_order()
}

test "an ID stays with its ride, whatever is left out or read above it" {
  found = read_in("Australia/Sydney", [
    "2024-05-01 0",
    "2024-05-02 25",
    strava_heading,
    "7,2024-05-03,Rest,Ride,0,0",
    "8,soon,Out,Ride,40.23,40233.6",
    " 9 ,04/05/2024 21:00,Out,Ride,40.23,40233.6",
    ",6 May 2024,Out,Ride,40.23,40233.6",
  ])

  expect found.recorded == [
    Recorded { ride: ride("2024-05-02", 25.0) },
    Recorded {
      ride: ride("2024-05-05", 25.0),
      activity: Activity { id: "9", start: "2024-05-04 21:00" },
    },
    Recorded { ride: ride("2024-05-06", 25.0), activity: Activity { id: "", start: "2024-05-06" } },
  ]
}
