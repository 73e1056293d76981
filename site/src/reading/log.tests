import ../rules/days { Ride }
import ../rules/helpers { ride }
import ../rules/recorded { Recorded }
import ./entries { Entry, UnitWord, YearlessStyle, quoted }
import ./helpers as reading_helpers { outdoor }
import ./reading { Skipped }

test "a log is read with or without a heading, in its own unit" {
  text = each("\u{feff}2024-05-18,100.584", "\u{feff}Date,Distance\n2024-05-18,100.584")
  expect RideLog { text, unit: :kilometers }.read()
    == Reading { recorded: outdoor([ride("2024-05-18", 62.5)]) }
}

test "one date that can only be read one way settles the order" {
  expect RideLog { text: "03/04/2024 10\n25/04/2024 10" }.likelier_order() == :day_first
  expect RideLog { text: "03/04/2024 10\n04/25/2024 10" }.likelier_order() == :month_first
  expect RideLog { text: "03/04/2024 10" }.likelier_order() is none
}

test "the order only matters if it changes a ride" {
  expect RideLog { text: "03/04/2024 10" }.depends_on_order()
  expect not RideLog { text: "2024-03-04 10\n4 March 2024 10\n05/05/2024 10" }.depends_on_order()
}

test "no text makes the reading panic" (cells: List<Text>, has_heading: Bool) {
  heading = if has_heading { "Date,Distance,Unit\n" } else { "" }
  _ = RideLog { text: "{heading}2024-05-18,{cells.join(",")}" }.read()
}

// What comes after the date, and then between any later cells.
table Layout | first: Str | later: Str {
  spaces     | " "        | ", "
  colon      | ": "       | ", "
  dash       | " - "      | ", "
  commas     | ","        | ","
  loose      | ", "       | ", "
  semicolons | ";"        | ";"
  tabs       | "\t"       | "\t"
  bars       | " | "      | " | "
}

type UnitPlace = joined | spaced | own_cell
type Quoting = where_needed | distance | every_cell

table Ending | written: Str {
  unix       | "\n"
  windows    | "\r\n"
  old_mac    | "\r"
}

data Line { entry: Entry, layout: Layout, place: UnitPlace, quoting: Quoting, ending: Ending }

fn distance_cells(entry: Entry, place: UnitPlace) -> List<Text> {
  match place {
    :joined => ["{entry.figure()}{entry.unit.written}"]
    :spaced => ["{entry.figure()} {entry.unit.written}"]
    :own_cell => [entry.figure(), entry.unit.written]
  }
}

// `before` has any cells that go between the date and the distance.
fn Line.write(self, order: DateOrder, before: [Text] = []) -> Text {
  date = @entry.date_text(order)
  var cells = before + distance_cells(@entry, @place) + [Text(@entry.notes.written)]
  for at, edit cell in cells {
    is_needed = @layout == :commas and cell.has(',')
    if is_needed or @quoting == :every_cell or (@quoting == :distance and at == 0) {
      cell = quoted(cell)
    }
  }

  if @entry.notes == :no_notes { _ = cells.pop() }
  start = if @quoting == :every_cell { quoted(date) } else { date }
  "{start}{@layout.first}{cells.join(@layout.later)}{@ending.written}"
}

// `first_line` is the number of the line that has the first entry.
fn meaning_of(entries: [Entry], unit: Unit, first_line: Int) -> Reading {
  var meant = Reading {}
  for at, entry in entries {
    if entry.is_unclear() {
      meant.skipped.push(Skipped { line: first_line + at, problem: :unclear_comma })
    } else if entry.ride(unit).distance == 0 {
      meant.zero_lines += 1
    } else {
      meant.recorded.push(Recorded { ride: entry.ride(unit) })
    }
  }

  meant
}

test "each line is read with the date, distance and unit that were written" (
  lines: List<Line>,
  unit: Unit,
  order: DateOrder,
) {
  text = lines.map(line => line.write(order)).join("")
  expect RideLog { text, unit, order }.read() == meaning_of(lines.map(line => line.entry), unit, 1)
}

table Separator | written: Str {
  comma         | ","
  semicolon     | ";"
  tab           | "\t"
  bar           | "|"
}

// The notes come last, unless `is_backward`. The unit in a heading is only for bare numbers.
data Sheet { separator: Separator, is_backward: Bool, heading_unit: Unit?, ending: Ending }

fn Sheet.row(self, cells: [Text], quotes_all: Bool = false) -> Text {
  separator = @separator.written
  var row =
    cells.map(cell => if quotes_all or cell.contains(separator) { quoted(cell) } else { cell })
  if @is_backward { row.reverse() }
  "{row.join(separator)}{@ending.written}"
}

fn Sheet.write(self, rows: [(Entry, UnitPlace, Bool)], order: DateOrder) -> Text {
  distance = if @heading_unit is some(named) { "Distance ({named.symbol})" } else { "Distance" }
  var text = @row(["Date", distance, "Unit", "Notes"])
  for (entry, place, quotes_all) in rows {
    cells = distance_cells(entry, place)
    unit_cell = cells.get(1) else ""
    text.add(@row([entry.date_text(order), cells[0], unit_cell, entry.notes.written], quotes_all))
  }

  text
}

test "each row under a heading is read with the date, distance and unit that were written" (
  sheet: Sheet,
  rows: List<(Entry, UnitPlace, Bool)>,
  unit: Unit,
  order: DateOrder,
) {
  expect RideLog { text: sheet.write(rows, order), unit, order }.read()
    == meaning_of(rows.map(row => row.0), sheet.heading_unit else unit, 2)
}

test "sheets that are pasted below a log are each read by their own heading" (
  lines: List<Line>,
  sheets: List<(Sheet, List<(Entry, UnitPlace, Bool)>)>,
  unit: Unit,
  order: DateOrder,
) {
  var text = lines.map(line => line.write(order)).join(""), line_count = lines.size
  var meant = meaning_of(lines.map(line => line.entry), unit, 1)
  for (sheet, rows) in sheets {
    text.add(sheet.write(rows, order))
    more = meaning_of(rows.map(row => row.0), sheet.heading_unit else unit, line_count + 2)
    meant.recorded.extend(more.recorded)
    meant.skipped.extend(more.skipped)
    meant.zero_lines += more.zero_lines
    line_count += rows.size + 1
  }

  expect RideLog { text, unit, order }.read() == meant
}

test "a line that ends in just a carriage return doesn't hide the next in its notes" {
  found = RideLog { text: "2024-05-18,40,wet\r2024-05-19,far\r\n2024-05-20,50,dry\n" }.read()
  expect found.rides() == [ride("2024-05-18", 40.0), ride("2024-05-20", 50.0)]
  expect found.skipped == [Skipped { line: 2, problem: :no_distance }]
}

test "an hour or a distance isn't taken for a missing year" {
  (text, line) = each(
    ("18-May,62,1200", 1),
    ("18 May 62,5", 1),
    ("18 May 07:30, 62.5", 1),
    ("Date,Distance\n18 May 17:30,30", 2),
  )

  expect RideLog { text }.read() == Reading { skipped: [Skipped { line, problem: :no_date }] }
}

type TwoDigits = Int where 10 <= it <= 99

test "a date that has no year never gives a ride, whatever follows it" (
  entry: Entry,
  style: YearlessStyle,
  layout: Layout,
  distance: TwoDigits,
  climb: u8,
  order: DateOrder,
) {
  date = entry.without_year(style)
  figure = Entry { ..entry, whole: distance }.figure()
  text = each(
    "{date}{layout.first}{figure}{layout.later}{climb}",
    "Date;Distance\n{date};{figure}",
    "Date;Distance\n{date} {distance % 3 + 10} am;{figure}",
  )

  found = RideLog { text, order }.read()
  expect found.rides() == [] and found.skipped.size == 1
}

test "kilometers that are named in the next cell aren't counted as miles" {
  text = each(
    "2024-05-18,100.584,km.",
    "2024-05-18,100.584,(km)",
    "2024-05-18,100.584,\u{a0}km",
    "2024-05-18\t100.584\t\tkm",
    "Date,Distance,\n2024-05-18,100.584,km",
    "Date,Distance,Distance unit\n2024-05-18,100.584,km",
  )

  expect RideLog { text }.read() == Reading { recorded: outdoor([ride("2024-05-18", 62.5)]) }
}

test "notes that begin with another unit are reported, unless the distance has its own" {
  found = RideLog {
    text: """
      2024-05-18, 100, km to the coast
      2024-05-19,42,5 km.
      2024-05-20, 30, Mile End loop
      2024-05-21, 40 mi, km markers missing
      2024-05-22, 50, Köln
      """,
  }.read()

  expect found.skipped
    == [Skipped { line: 1, problem: :unknown_unit }, Skipped { line: 2, problem: :split_figure }]
  expect found.rides()
    == [ride("2024-05-20", 30.0), ride("2024-05-21", 40.0), ride("2024-05-22", 50.0)]
}

table Dressing | before: Str | after: Str      | is_notes: Bool {
  plain        | ""          | ""              | false
  point        | ""          | "."             | false
  brackets     | "("         | ")"             | false
  hard_space   | "\u{a0}"    | ""              | false
  sentence     | ""          | " to the coast" | true
}

test "a distance is never counted in one unit while the next cell names another" (
  entry: Entry,
  dressing: Dressing,
  separator: Separator,
  unit: Unit,
) {
  heading = if dressing.is_notes {
    each(none, "", "Notes")
  } else {
    each(none, "", "Notes", "Units", "DistanceUnit")
  }

  word = if entry.unit == :bare {
    ""
  } else {
    "{dressing.before}{entry.unit.written}{dressing.after}"
  }

  sheet = Sheet { separator, is_backward: false, heading_unit: none, ending: :unix }
  row = sheet.row([entry.date_text(:day_first), entry.figure(), word], quotes_all: true)
  text = if heading is some(name) { sheet.row(["Date", "Distance", name]) + row } else { row }

  // Only notes may be reported, and only if it matters whether they begin with the unit.
  found = RideLog { text, unit }.read()
  if dressing.is_notes and entry.ride(unit) != Entry { ..entry, unit: :bare }.ride(unit) {
    expect found.rides() == [] and found.skipped.size == 1
  } else {
    expect found == meaning_of([entry], unit, text.lines().size)
  }
}

table DistanceHeading | written: Str     | unit: Unit? {
  distance            | "Distance"       | none
  mileage             | "Mileage"        | none
  miles               | "Miles"          | :miles
  ridden              | "Miles ridden"   | :miles
  length              | "Length (km)"    | :kilometers
  short               | "Dist. in km"    | :kilometers
  joined              | "RideDistanceKm" | :kilometers
}

table OtherColumn | heading: Str       | cell: Str {
  total           | "Total distance"   | "1000"
  so_far          | "Miles to date"    | "1000"
  planned         | "Planned distance" | "100"
  district        | "District"         | "75"
  speed           | "Avg km/h"         | "25"
  climb           | "Meters"           | "900"
  minutes         | "Minutes"          | "120"
  upload          | "Upload date"      | "2030-01-01"
}

test "a table's other columns change nothing, wherever they stand" (
  sheet: Sheet,
  entry: Entry,
  heading: DistanceHeading,
  others: List<(OtherColumn, u8)>,
  unit: Unit,
) {
  var columns: List<(Text, Text)> = [
    ("Date", entry.date_text(:day_first)),
    (heading.written, "{entry.figure()} {entry.unit.written}"),
  ]
  for (other, place) in others {
    columns.insert(Int(place) % (columns.size + 1), (other.heading, other.cell))
  }

  text = sheet.row(columns.map(column => column.0)) + sheet.row(columns.map(column => column.1))
  expect RideLog { text, unit }.read() == meaning_of([entry], heading.unit else unit, 2)
}

test "a heading counts wherever it is" {
  start = each("2024-05-18 40\n", "Date,Miles\n2024-05-18,40\n")
  more = each(
    "Date,Km\n2024-05-19,100.584",
    "Date\tCalories\tKm\n2024-05-19\t900\t100.584",
    "Date Distance (km)\n2024-05-19 100.584",
  )

  expect RideLog { text: start + more }.read()
    == Reading { recorded: outdoor([ride("2024-05-18", 40.0), ride("2024-05-19", 62.5)]) }
}

test "a title isn't reported, and neither notes nor a total is taken for a heading" {
  found = RideLog {
    text: "My rides\n\nDate,Miles,Unit,Notes\n2024-05-18,40,mi,Date\nYear to date,,km\n2024-05-19,30",
  }.read()

  expect found.rides() == [ride("2024-05-18", 40.0), ride("2024-05-19", 30.0)]
  expect found.skipped == [Skipped { line: 5, problem: :no_date }]
}

const scraps: List<Text> = [
  "Date,Km\n", "Date;Notes;Distance\n", "Date km\n", "2024-05-18", "18 May 24", "07:30", "42", "km",
  ",", ";", "\t", " ", "\"", "\n", "\r", "\u{feff}", "é",
]

test "any jumble of a log's parts is read without a panic, and reports a line only once" (
  picks: List<u8>,
) {
  text = picks.map(pick => scraps[Int(pick) % scraps.size]).join("")
  lines = with_plain_endings(text).lines()
  found = RideLog { text }.read()
  reported = found.skipped.map(skipped => skipped.line)
  expect reported == reported.sorted() and Set.of(reported).size == reported.size
  expect reported.all(line => 1 <= line <= lines.size)
  expect found.recorded.size + found.zero_lines + reported.size <= lines.size
}

test "minutes aren't ranked as miles under a heading that isn't understood" {
  heading = each("Datum,Minuten,Strecke", "Date,Time,Length")
  found = RideLog { text: "{heading}\n2024-05-18,95,40" }.read()
  expect found.rides() == [] and found.skipped.map(skipped => skipped.line) == [1, 2]
}

test "a row is still read if it has one number, or no such heading" {
  expect RideLog { text: "Datum;Strecke\n2024-05-18;40" }.read().rides()
    == [ride("2024-05-18", 40.0)]
  top = each("", "My rides\n", "\"Rides, mine\"\n", "Rides, 2024\n", ",,\n", "May,,\n")
  expect RideLog { text: "{top}2024-05-18,95,40" }.read().rides() == [ride("2024-05-18", 95.0)]
}

table ExtraCell | written: Str | is_number: Bool {
  minutes       | "95"         | true
  hours         | "1,5"        | true
  frost         | "-3.5"       | true
  clock         | "1h35"       | false
  notes         | "lap 2 of 3" | false
}

test "under an unknown heading, just the rows with several numbers are read differently" (
  line: Line,
  extras: List<ExtraCell>,
  separator: Separator,
  order: DateOrder,
) {
  before = extras[..min(extras.size, 2)]
  row = line.write(order, before: before.map(extra => Text(extra.written)))
  heading = ["Datum", "Dauer", "Länge"].join(separator.written)
  found = RideLog { text: "{heading}\n{row}", order }.read()

  is_bare = line.entry.unit == :bare or line.place == :own_cell
  if before.count(extra => extra.is_number) + Int(is_bare) > 1 {
    expect found.rides() == [] and found.skipped.map(skipped => skipped.line) == [1, 2]
    expect found.skipped[1].problem.advice().contains("Date and Miles or Km")
  } else {
    expect found == RideLog { text: "Rides\n{row}", order }.read()
  }
}

test "an unknown heading holds wherever it stands, until one that's understood" (
  sheet: Sheet,
  entry: Entry,
) {
  plain = Sheet { ..sheet, is_backward: false }
  above = each([], ["Date", "Miles", "Notes"], ["Date", "Sport", "Miles"], ["Day", "Km", "Climb"])
  date = entry.date_text(:day_first)
  text = plain.row(above.map(name => Text(name)))
    + plain.row(["Datum", "Minuten", "Strecke"])
    + plain.row([date, "95", entry.figure()])
    + plain.row(["Date", "Minutes", "Miles"])
    + plain.row([date, "95", "40"])

  found = RideLog { text }.read()
  expect found.rides() == [ride("{entry.ride(:miles).date}", 40.0)]
  expect found.skipped.any(
    skipped => skipped.line == 3 and skipped.problem.advice().contains("Date and")
  )
}

test "a date, a decimal comma or a quoted note isn't a second number" {
  text = each(
    "Datum, Strecke\nMay 18, 2024, 42,5",
    "Datum,Strecke,Notiz\n2024-05-18,\"42,5\",\"nass, 3, kalt\"",
    "Date;Miles\nDatum;Strecke\n18.05.2024;42,5",
  )

  expect RideLog { text }.read().rides() == [ride("2024-05-18", 42.5)]
}

test "a row gets the advice about its heading, even if its date doesn't come first" {
  found = RideLog { text: "Nr|Datum|Strecke\n1|18.05.2024|40" }.read()
  expect found.skipped.last() == Skipped { line: 2, problem: :unknown_heading(1) }
}

test "a table goes on after its own heading, a month's name or the second line of a note" {
  between = each("Day,Miles,Minutes,Notes", "June,,,", ",,,", "2024-05-31,,,\"Wet,\nand, cold\"")
  found = RideLog { text: "Day,Miles,Minutes,Notes\n{between}\n2024-06-01,40,95," }.read()
  expect found.rides() == [ride("2024-06-01", 40.0)]
}

test "feet aren't counted as the log's own unit" {
  text = each(
    "Date,Distance (ft)\n2024-05-18,4000\n2024-05-19,30 km",
    "Date Distance (ft)\n2024-05-18 4000\n2024-05-19 30 km",
  )

  found = RideLog { text }.read()
  expect found.skipped.map(skipped => skipped.line) == [2]
  expect found.rides() == [Ride { ..ride("2024-05-19", 0.0), distance: 30 * Unit.kilometers.ticks }]
}

// `word` is none if the brackets have no unit that's known.
table Bracketed | written: Str | word: UnitWord? {
  feet          | "ft"         | none
  yards         | "in yards"   | none
  laps          | "laps"       | none
  empty         | ""           | none
  miles         | "mi"         | :mi
  kilometers    | "approx. km" | :km
  meters        | "m"          | :meters
}

test "a bare number is in the unit that its heading has in brackets, or else is reported" (
  entry: Entry,
  bracketed: Bracketed,
  place: UnitPlace,
  separator: Separator,
  unit: Unit,
) {
  (opens, closes) = each((" (", ")"), ("[", "]"))
  name = "Distance{opens}{bracketed.written}{closes}"
  sheet = Sheet { separator, is_backward: false, heading_unit: none, ending: :unix }
  heading = each(
    sheet.row(["Date", name, "Unit", "Climb (ft)"]),
    sheet.row(["Date", name, "", "Climb (m)"]),
    "Date {name} Climb (m)\n",
  )

  // Under a known unit, the cell after the distance is only read if it's headed as the unit.
  cells = distance_cells(entry, if bracketed.word is none { place } else { :spaced })
  text = heading + sheet.row([entry.date_text(:day_first)] + cells, quotes_all: true)
  found = RideLog { text, unit }.read()
  if (if entry.unit == :bare { bracketed.word } else { entry.unit }) is some(word) {
    expect found == meaning_of([Entry { ..entry, unit: word }], unit, 2)
  } else {
    expect found.rides() == [] and found.skipped.map(skipped => skipped.line) == [2]
  }
}

test "only the brackets in the distance's own heading matter, whatever is outside them" {
  heading = each("Date,Miles (tenths)", "Date Km [tens]", "Date,Distance (ft")
  expect RideLog { text: "{heading}\n2024-05-18,40" }.read()
    == Reading { skipped: [Skipped { line: 2, problem: :heading_unit }] }

  other = each(
    "Date (UTC),Distance",
    "Date,Distance,Climb (ft)",
    "Date Distance Climb (ft)",
    "Date (UTC) Distance",
  )
  expect RideLog { text: "{other}\n2024-05-18,40" }.read().rides() == [ride("2024-05-18", 40.0)]
}

test "a heading that gives no unit doesn't hide kilometers" {
  found = RideLog {
    text: "Date,Distance,Notes\n2024-05-18,42,5 km\n2024-05-19,42,km to the coast\n2024-05-20,42,5",
  }.read()

  expect found.skipped
    == [Skipped { line: 2, problem: :split_figure }, Skipped { line: 3, problem: :unknown_unit }]
  expect found.rides() == [ride("2024-05-20", 42.0)]
}

test "under a heading with commas, a space doesn't make the next comma a decimal one" {
  expect RideLog { text: "Date,Distance,Notes\n2024-05-18, 42,5" }.read()
    == Reading { recorded: outdoor([ride("2024-05-18", 42.0)]) }
}

test "where a heading or a column gives the unit, the next cell is just notes" {
  notes = each("5 km of gravel", "km to the coast")
  text = each(
    "Date,Miles,Notes\n2024-05-18,42,{notes}",
    "Date,Distance,Notes,Unit\n2024-05-18,42,{notes},mi",
  )
  expect RideLog { text }.read() == Reading { recorded: outdoor([ride("2024-05-18", 42.0)]) }
}

table NextCells | written: Str {
  nothing       | ""
  number        | "5"
  decimals      | "5 km"
  own_cell      | "5,km"
  apart         | " 5 km"
  in_quotes     | `"5 km of gravel"`
  speed         | "18.5 km/h"
  kilometers    | "km to the coast"
  miles         | "Mile End loop"
  after_a_gap   | ",km to the coast"
  words         | "wet"
}

test "a row reads the same under a heading that gives no unit as it does with none" (
  whole: TwoDigits,
  next: NextCells,
  separator: Separator,
  unit: Unit,
) {
  figure = each("{whole}", "{whole}.5", "{whole} mi", "\"{whole}\"")
  heading = each("Date,Distance,Notes,More", "Date,Distance,Notes,More,Unit")
  row = "2024-05-18,{figure},{next.written}"
  text = "\n{row}".replace(",", separator.written)
  expect RideLog { text: heading.replace(",", separator.written) + text, unit }.read()
    == RideLog { text, unit }.read()
}

test "a space before a split figure doesn't hide its kilometers, nor do other columns" {
  text = each(
    "Date,Distance,Notes\n2024-05-18, 42,5 km",
    "Route,Distance,Notes,Date\nMoor,42,5 km,2024-05-18",
  )
  expect RideLog { text }.read()
    == Reading { skipped: [Skipped { line: 2, problem: :split_figure }] }
}

test "a distance that's read as 0 is counted apart, even above a heading" {
  zero = each("0", "0.00 km", "0.0000009")
  expect RideLog { text: "2024-05-17 {zero}\nDate,Miles\n2024-05-18,30\n2024-05-19,{zero}" }.read()
    == Reading { recorded: outdoor([ride("2024-05-18", 30.0)]), zero_lines: 2 }
}

test "a rest day's date still settles the order" {
  expect RideLog { text: "03/04/2024 10\n04/25/2024 0" }.likelier_order() == :month_first
  expect RideLog { text: "2024-03-04 10\n04/25/2024 0" }.depends_on_order()
}

test "an indoor ride is still the same one after other sheets, rest days and unread lines" {
  text = """
    2024-05-17, 30 mi, indoor
    Sport,Date,Distance
    Indoor Cycling,2024-05-18,0
    Indoor Cycling,2024-05-19,
    Virtual Run,2024-05-20,5
    Cycling,2024-05-21,10
    Indoor Cycling,2024-05-22,8
    Cycling,2024-05-23,12
    """

  expect RideLog { text }.read().recorded.map(found => (found.ride.date.day, found.is_indoor))
    == [(17, false), (21, false), (22, true), (23, false)]
}

// `vague` is a name that's only taken for the date if there's no other.
type DateName = plain | other | vague | unknown

table DateColumn | heading: Str     | kind: DateName {
  date           | "Date"           | :plain
  ride           | "Ride Date"      | :plain
  activity       | "activity_date"  | :plain
  start          | "Start Date"     | :plain
  workout        | "WorkoutDate"    | :plain
  ridden         | "DATE RIDDEN"    | :plain
  submitted      | "Date Submitted" | :other
  done           | "Date done"      | :other
  end            | "End Date"       | :other
  day            | "Day"            | :vague
  when           | "When"           | :vague
  start_time     | "Start Time"     | :vague
  ridden_on      | "Ridden on"      | :unknown
}

test "of several columns of dates, only the one with a plain name gives the ride's" (
  sheet: Sheet,
  pair: (DateColumn, DateColumn),
  more: List<DateColumn>,
  miles_at: u8,
  order: DateOrder,
) {
  columns = [pair.0, pair.1] + more[..min(more.size, 2)]
  plain = columns.filter(column => column.kind == :plain)
  if columns.all(column => column.kind == :unknown) { return }

  // The first column's date is 11 May, the next one's is 12 May, and so on.
  var names = columns.map(column => Text(column.heading))
  var cells = List.filled_by(columns.size, at => Text("2024-05-{11 + at}"))
  at = Int(miles_at) % (columns.size + 1)
  names.insert(at, "Miles")
  cells.insert(at, "30")

  // The sheet may be below a plain line, or below another whose heading would fit its row.
  first = columns.find_where(column => column.kind != :unknown) else panic("one has a known name")
  var above = List.filled(names.size, Text("Notes"))
  above[at] = "Miles"
  above[first + Int(first >= at)] = "Date"
  top = each("", sheet.row(above), "2024-05-01 0\n")
  found = RideLog { text: top + sheet.row(names) + sheet.row(cells), order }.read()
  if plain is [only] {
    day = 11 + (columns.find(only) else panic("it's one of them"))
    expect found.rides() == [ride("2024-05-{day}", 30.0)] and found.skipped == []
  } else {
    expect found.rides() == []
    expect found.skipped.last()?.line == top.lines().size + 2
  }
}

test "a weekday, an hour, a total or a note is no rival to a date that isn't plainly named" {
  text = each(
    "Day,Date of ride,Start time,Miles\nSat,2024-05-18,07:30,30",
    "Start Time,End Time,Miles\n2024-05-18 07:30,2024-05-18 09:30,30",
    "Date of ride;Miles;Year to date\n2024-05-18;30;1,002.20",
    "When,Miles,Notes\n2024-05-18,30,2020-01-01 was wetter",
  )

  expect RideLog { text }.read() == Reading { recorded: outdoor([ride("2024-05-18", 30.0)]) }
}

test "a rival date is seen in quotes, and in either order" {
  text = each(
    "Date added,Done,Miles\n01/06/2024,18/05/2024,30",
    "Eingetragen,Strecke,Gefahren\n\"Jun 1, 2024\",30,\"May 18, 2024\"",
  )

  found = RideLog { text, order: each(:day_first, :month_first) }.read()
  expect found.rides() == [] and found.skipped.last()?.line == 2
}

test "a heading with no plain date among several gets its own advice, even further down" {
  expect RideLog {
    text: "2024-05-01 9\nDate added,Date done,Miles\n2024-05-18,2024-05-18,30",
  }.read()
    == Reading {
      recorded: outdoor([ride("2024-05-01", 9.0)]),
      skipped: [Skipped { line: 3, problem: :unclear_date }],
    }
}

test "Strava's date is its Activity Date, whatever others it has" {
  text = "Activity ID,Date,Activity Date,Distance\n1,2024-06-01,2024-05-18,100.584"
  expect RideLog { text }.read().rides() == [ride("2024-05-18", 62.5)]
}

table LogLine  | written: Str                | is_ride: Bool {
  with_minutes | "2024-05-18,30,120,fine"    | true
  with_upload  | "2024-05-18,30,,2024-06-01" | true
  bare         | "2024-05-18,30"             | true
  heading      | "Date,Miles,Minutes,Notes"  | false
  blank        | ""                          | false
  rest_day     | "rest day,,,rain"           | false
  sick         | "sick,in bed"               | false
}

test "removing the lines that the advice names brings back every ride" (drawn: List<LogLine>) {
  var lines = drawn
  loop {
    found = RideLog { text: lines.map(line => line.written).join("\n") }.read()
    lost = found.skipped.last_where(skipped => lines[skipped.line - 1].is_ride) else {
      expect found.rides()
        == List.filled(drawn.count(line => line.is_ride), ride("2024-05-18", 30.0))
      return
    }

    blamed = lines[..lost.line].find_last_where(line => line is :rest_day | :sick)
      else panic("a ride was lost for no reason")
    expect lost.problem.advice().starts_with("Line {blamed + 1} was taken for a heading. Remove it")
    _ = lines.remove(blamed)
  }
}

test "four lines above a heading are a title, and five are reported" {
  (title, table) = ("My rides\nSpring\nBy bike\nAll mine", "Date,Miles\n2024-05-18,30")
  expect RideLog { text: "{title}\n{table}" }.read()
    == Reading { recorded: outdoor([ride("2024-05-18", 30.0)]) }

  found = RideLog { text: "{title}\nEnjoy\n{table}" }.read()
  expect found.rides() == [ride("2024-05-18", 30.0)]
  expect found.skipped.map(skipped => skipped.line) == [1, 2, 3, 4, 5]
}

test "a ride that passes midnight is reported, unless its start is plainly named as the date" {
  rows = "2024-05-18 22:00,2024-05-19 03:00,80\n2024-05-20 08:00,2024-05-20 10:00,30"
  expect RideLog { text: "Start Time,End Time,Miles\n{rows}" }.read() == Reading {
    recorded: outdoor([ride("2024-05-20", 30.0)]),
    skipped: [Skipped { line: 2, problem: :unclear_date }],
  }

  expect RideLog { text: "Date,End Time,Miles\n{rows}" }.read()
    == Reading { recorded: outdoor([ride("2024-05-18", 80.0), ride("2024-05-20", 30.0)]) }
}
