import json
import time { Date }
import ../rules/helpers { ride }
import ./entries { Entry, quoted }
import ./log { RideLog }
import ./reading { Reading }

const heading = "Activity ID,Activity Date,Activity Name,Activity Type,Distance,Distance"

// A ride of 25 miles.
fn row(start: Str) -> Text { "1,{quoted(start)},Out,Ride,40.23,40233.6" }

fn read_in(zone_name: Str, lines: [Text]) -> Reading {
  json.decode<RideLog>("\{\"text\":{json.encode(lines.join("\n"))},\"zone\":\"{zone_name}\"}")
    .read()
}

// The clocks of these places are modeled from their laws since 2008, and not from the tz database.
table Place  | zone_name: Str        | winter_minutes: Int {
  sydney     | "Australia/Sydney"    | 600
  london     | "Europe/London"       | 0
  california | "America/Los_Angeles" | -480
  nepal      | "Asia/Kathmandu"      | 345
  kiribati   | "Pacific/Kiritimati"  | 840
}

// The first Sunday from this day on, at this hour, in minutes since 1970.
fn sunday(year: Int, month: Int, day: Int, hour: Int) -> Int {
  first = Date { year, month, day }
  (first.day_number() + 7 - first.weekday()) * 1440 + hour * 60
}

// The minutes at which summer time begins and ends in this year, by a clock that's left on
// winter's.
fn Place.summer(self, year: Int) -> (Int, Int) {
  match self {
    :sydney => (sunday(year, 10, 1, 2), sunday(year, 4, 1, 2))
    :london => (sunday(year, 3, 25, 1), sunday(year, 10, 25, 1))
    :california => (sunday(year, 3, 8, 2), sunday(year, 11, 1, 1))
    :nepal | :kiribati => (0, 0)
  }
}

fn Place.date_at(self, utc_minute: Int) -> Date {
  winter = utc_minute + @winter_minutes
  (begins, ends) = @summer(Date.from_day_number(winter / 1440).year)
  is_summer = if begins <= ends { begins <= winter < ends } else { not (ends <= winter < begins) }
  Date.from_day_number((winter + 60 * Int(is_summer)) / 1440)
}

type TimeStyle = american | narrow_space | british | spreadsheet | iso

fn TimeStyle.write(self, utc_minute: Int) -> Text {
  date = Date.from_day_number(utc_minute / 1440)
  month = time.month_names[date.month - 1].first_bytes(3)
  (hour, minute) = (utc_minute / 60 % 24, (utc_minute % 60).zero_pad(2))
  american = "{month} {date.day}, {date.year}, {(hour + 11) % 12 + 1}:{minute}:59"
  half = if hour < 12 { "AM" } else { "PM" }
  match self {
    :american => "{american} {half}"
    :narrow_space => "{american}\u{202f}{half}"
    :british => "{date.day} {month} {date.year}, {hour.zero_pad(2)}:{minute}:00"
    :spreadsheet => "{date.day}/{date.month}/{date.year} {hour}:{minute}"
    :iso => "{date}T{hour.zero_pad(2)}:{minute}:59.999Z"
  }
}

fn expect_own_days(place: Place, style: TimeStyle, utc_minutes: [Int]) {
  found = read_in(place.zone_name, [Text(heading)] + utc_minutes.map(at => row(style.write(at))))
  expect found.rides == utc_minutes.map(at => ride("{place.date_at(at)}", 25.0))
}

// These are the years from 2009 to 2069.
type DayNumber = Int where 14_245 <= it <= 36_524

test "a Strava ride counts on the date that the zone's clocks showed as it began" (
  place: Place,
  style: TimeStyle,
  day: DayNumber,
) {
  // These are the two minutes on either side of each quarter hour, since any may be a midnight.
  expect_own_days(place, style, List.filled_by(192, at => day * 1440 + at / 2 * 15 - at % 2))
}

test "that holds on the nights around each change of the clocks" {
  place = each(Place.sydney, Place.london, Place.california)
  (begins, ends) = place.summer(each(2009, 2024, 2060))
  for change in [begins, ends] {
    expect_own_days(place, :american, List.filled_by(192, at => change + (at - 96) * 30))
  }
}

test "any other date counts as it's written, in every zone" (place: Place, entry: Entry) {
  top = each("", "Date;Miles", "Activity Type;Activity Date;Distance")
  start = if top.starts_with("Activity") { "Ride;" } else { "" }
  found = read_in(place.zone_name, [top, "{start}{entry.date_text(:day_first)};25"])
  expect found.rides == [ride("{Date.from_day_number(entry.day)}", 25.0)]
}
