import ../rules/distance { Unit }
import ../rules/helpers { ride }
import ./dates { DateOrder }
import ./entries { Entry }
import ./helpers as reading_helpers { outdoor, read_rows }
import ./layouts { Sheet, meaning_of }
import ./log { RideLog }
import ./reading { Reading, Skipped }

table DistanceHeading | written: Str     | unit: Unit? {
  distance            | "Distance"       | none
  mileage             | "Mileage"        | none
  miles               | "Miles"          | :miles
  ridden              | "Miles ridden"   | :miles
  length              | "Length (km)"    | :kilometers
  short               | "Dist. in km"    | :kilometers
  joined              | "RideDistanceKm" | :kilometers
}

table OtherColumn | heading: Str       | cell: Str {
  total           | "Total distance"   | "1000"
  so_far          | "Miles to date"    | "1000"
  planned         | "Planned distance" | "100"
  district        | "District"         | "75"
  speed           | "Avg km/h"         | "25"
  climb           | "Meters"           | "900"
  minutes         | "Minutes"          | "120"
  upload          | "Upload date"      | "2030-01-01"
}

test "a table's other columns change nothing, wherever they stand" (
  sheet: Sheet,
  entry: Entry,
  heading: DistanceHeading,
  others: List<(OtherColumn, u8)>,
  unit: Unit,
) {
  var columns: List<(Text, Text)> = [
    ("Date", entry.date_text(:day_first)),
    (heading.written, "{entry.figure()} {entry.unit.written}"),
  ]
  for (other, place) in others {
    columns.insert(Int(place) % (columns.size + 1), (other.heading, other.cell))
  }

  text = sheet.row(columns.map(column => column.0)) + sheet.row(columns.map(column => column.1))
  expect RideLog { text, unit }.read() == meaning_of([entry], heading.unit else unit, 2)
}

// `vague` is a name that's only taken for the date if there's no other.
type DateName = plain | other | vague | unknown

table DateColumn | heading: Str     | kind: DateName {
  date           | "Date"           | :plain
  ride           | "Ride Date"      | :plain
  activity       | "activity_date"  | :plain
  start          | "Start Date"     | :plain
  workout        | "WorkoutDate"    | :plain
  ridden         | "DATE RIDDEN"    | :plain
  submitted      | "Date Submitted" | :other
  done           | "Date done"      | :other
  end            | "End Date"       | :other
  day            | "Day"            | :vague
  when           | "When"           | :vague
  start_time     | "Start Time"     | :vague
  ridden_on      | "Ridden on"      | :unknown
}

test "of several columns of dates, only the one with a plain name gives the ride's" (
  sheet: Sheet,
  pair: (DateColumn, DateColumn),
  more: List<DateColumn>,
  miles_at: u8,
  order: DateOrder,
) {
  columns = [pair.0, pair.1] + more[..min(more.size, 2)]
  plain = columns.filter(column => column.kind == :plain)
  if columns.all(column => column.kind == :unknown) { return }

  // The first column's date is 11 May, the next one's is 12 May, and so on.
  var names = columns.map(column => Text(column.heading))
  var cells = List.filled_by(columns.size, at => Text("2024-05-{11 + at}"))
  at = Int(miles_at) % (columns.size + 1)
  names.insert(at, "Miles")
  cells.insert(at, "30")

  // The sheet may be below a plain line, or below another whose heading would fit its row.
  first = columns.find_where(column => column.kind != :unknown) else panic("one has a known name")
  var above = List.filled(names.size, Text("Notes"))
  above[at] = "Miles"
  above[first + Int(first >= at)] = "Date"
  top = each("", sheet.row(above), "2024-05-01 0\n")
  found = RideLog { text: top + sheet.row(names) + sheet.row(cells), order }.read()
  if plain is [only] {
    day = 11 + (columns.find(only) else panic("it's one of them"))
    expect found.rides() == [ride("2024-05-{day}", 30.0)] and found.skipped == []
  } else {
    expect found.rides() == []
    expect found.skipped.last()?.line == top.lines().size + 2
  }
}

test "a weekday, an hour, a total or a note is no rival to a date that isn't plainly named" {
  text = each(
    "Day,Date of ride,Start time,Miles\nSat,2024-05-18,07:30,30",
    "Start Time,End Time,Miles\n2024-05-18 07:30,2024-05-18 09:30,30",
    "Date of ride;Miles;Year to date\n2024-05-18;30;1,002.20",
    "When,Miles,Notes\n2024-05-18,30,2020-01-01 was wetter",
  )

  expect RideLog { text }.read() == Reading { recorded: outdoor([ride("2024-05-18", 30.0)]) }
}

test "a rival date is seen in quotes, and in either order" {
  text = each(
    "Date added,Done,Miles\n01/06/2024,18/05/2024,30",
    "Eingetragen,Strecke,Gefahren\n\"Jun 1, 2024\",30,\"May 18, 2024\"",
  )

  found = RideLog { text, order: each(:day_first, :month_first) }.read()
  expect found.rides() == [] and found.skipped.last()?.line == 2
}

test "a ride that passes midnight is reported, unless its start is plainly named as the date" {
  rows = "2024-05-18 22:00,2024-05-19 03:00,80\n2024-05-20 08:00,2024-05-20 10:00,30"
  expect RideLog { text: "Start Time,End Time,Miles\n{rows}" }.read() == Reading {
    recorded: outdoor([ride("2024-05-20", 30.0)]),
    skipped: [Skipped { line: 2, problem: :unclear_date }],
  }

  expect RideLog { text: "Date,End Time,Miles\n{rows}" }.read()
    == Reading { recorded: outdoor([ride("2024-05-18", 80.0), ride("2024-05-20", 30.0)]) }
}

test "a heading with no plain date among several gets its own advice, even further down" {
  expect RideLog {
    text: "2024-05-01 9\nDate added,Date done,Miles\n2024-05-18,2024-05-18,30",
  }.read()
    == Reading {
      recorded: outdoor([ride("2024-05-01", 9.0)]),
      skipped: [Skipped { line: 3, problem: :unclear_date }],
    }
}

test "Strava's date is its Activity Date, whatever others it has" {
  text = "Activity ID,Date,Activity Date,Distance\n1,2024-06-01,2024-05-18,100.584"
  expect RideLog { text }.read().rides() == [ride("2024-05-18", 62.5)]
}

test "another column isn't taken for the distance or the date" {
  text = each(
    "Date,Miles,Total distance\n2024-05-18,30,1000",
    "Date,Planned distance,Distance\n2024-05-18,100,30",
    "Date,Mileage,Distance\n2024-05-18,1000,30",
    "Date,District,Miles\n2024-05-18,75,30",
    "Date,Minutes,Miles ridden\n2024-05-18,120,30",
    "Upload date,Date,Miles\n2024-06-01,2024-05-18,30",
    "Distance by date\nDate,Miles\n2024-05-18,30",
  )

  expect read_rows([text]) == Reading { recorded: outdoor([ride("2024-05-18", 30.0)]) }
}

test "the rows are reported if it isn't clear which column is the distance" {
  heading = each("Date,Run distance,Bike distance", "Date,Ride,Total miles")
  expect read_rows([heading, "2024-05-18,10,100"])
    == Reading { skipped: [Skipped { line: 2, problem: :unclear_column }] }
}

test "a less plain name is the distance if it has no rival" {
  text = each(
    "Date,Avg km/h,Total distance (km)\n2024-05-18,25,100.584",
    "Date,Km cycled\n2024-05-18,100.584",
    "Date,Meters\n2024-05-18,100584",
  )

  expect read_rows([text]) == Reading { recorded: outdoor([ride("2024-05-18", 62.5)]) }
}
