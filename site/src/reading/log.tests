import ../rules/helpers { ride }
import ./entries { Entry }
import ./helpers as reading_helpers { outdoor }
import ./layouts { Line, Sheet, UnitPlace, meaning_of }
import ./reading { Skipped }

test "a log is read with or without a heading, in its own unit" {
  text = each("\u{feff}2024-05-18,100.584", "\u{feff}Date,Distance\n2024-05-18,100.584")
  expect RideLog { text, unit: :kilometers }.read()
    == Reading { recorded: outdoor([ride("2024-05-18", 62.5)]) }
}

test "no text makes the reading panic" (cells: List<Text>, has_heading: Bool) {
  heading = if has_heading { "Date,Distance,Unit\n" } else { "" }
  _ = RideLog { text: "{heading}2024-05-18,{cells.join(",")}" }.read()
}

test "each line is read with the date, distance and unit that were written" (
  lines: List<Line>,
  unit: Unit,
  order: DateOrder,
) {
  text = lines.map(line => line.write(order)).join("")
  expect RideLog { text, unit, order }.read() == meaning_of(lines.map(line => line.entry), unit, 1)
}

test "each row under a heading is read with the date, distance and unit that were written" (
  sheet: Sheet,
  rows: List<(Entry, UnitPlace, Bool)>,
  unit: Unit,
  order: DateOrder,
) {
  expect RideLog { text: sheet.write(rows, order), unit, order }.read()
    == meaning_of(rows.map(row => row.0), sheet.heading_unit else unit, 2)
}

test "sheets that are pasted below a log are each read by their own heading" (
  lines: List<Line>,
  sheets: List<(Sheet, List<(Entry, UnitPlace, Bool)>)>,
  unit: Unit,
  order: DateOrder,
) {
  var text = lines.map(line => line.write(order)).join(""), line_count = lines.size
  var meant = meaning_of(lines.map(line => line.entry), unit, 1)
  for (sheet, rows) in sheets {
    text.add(sheet.write(rows, order))
    more = meaning_of(rows.map(row => row.0), sheet.heading_unit else unit, line_count + 2)
    meant.recorded.extend(more.recorded)
    meant.skipped.extend(more.skipped)
    meant.zero_lines += more.zero_lines
    line_count += rows.size + 1
  }

  expect RideLog { text, unit, order }.read() == meant
}

test "a line that ends in just a carriage return doesn't hide the next in its notes" {
  found = RideLog { text: "2024-05-18,40,wet\r2024-05-19,far\r\n2024-05-20,50,dry\n" }.read()
  expect found.rides() == [ride("2024-05-18", 40.0), ride("2024-05-20", 50.0)]
  expect found.skipped == [Skipped { line: 2, problem: :no_distance }]
}

const scraps: List<Text> = [
  "Date,Km\n", "Date;Notes;Distance\n", "Date km\n", "2024-05-18", "18 May 24", "07:30", "42", "km",
  ",", ";", "\t", " ", "\"", "\n", "\r", "\u{feff}", "é",
]

test "any jumble of a log's parts is read without a panic, and reports a line only once" (
  picks: List<u8>,
) {
  text = picks.map(pick => scraps[Int(pick) % scraps.size]).join("")
  lines = with_plain_endings(text).lines()
  found = RideLog { text }.read()
  reported = found.skipped.map(skipped => skipped.line)
  expect reported == reported.sorted() and Set.of(reported).size == reported.size
  expect reported.all(line => 1 <= line <= lines.size)
  expect found.recorded.size + found.zero_lines + reported.size <= lines.size
}

test "a distance that's read as 0 is counted apart, even above a heading" {
  zero = each("0", "0.00 km", "0.0000009")
  expect RideLog { text: "2024-05-17 {zero}\nDate,Miles\n2024-05-18,30\n2024-05-19,{zero}" }.read()
    == Reading { recorded: outdoor([ride("2024-05-18", 30.0)]), zero_lines: 2 }
}

test "an indoor ride is still the same one after other sheets, rest days and unread lines" {
  text = """
    2024-05-17, 30 mi, indoor
    Sport,Date,Distance
    Indoor Cycling,2024-05-18,0
    Indoor Cycling,2024-05-19,
    Virtual Run,2024-05-20,5
    Cycling,2024-05-21,10
    Indoor Cycling,2024-05-22,8
    Cycling,2024-05-23,12
    """

  expect RideLog { text }.read().recorded.map(found => (found.ride.date.day, found.is_indoor))
    == [(17, false), (21, false), (22, true), (23, false)]
}

test "one date that can only be read one way settles the order" {
  expect RideLog { text: "03/04/2024 10\n25/04/2024 10" }.likelier_order() == :day_first
  expect RideLog { text: "03/04/2024 10\n04/25/2024 10" }.likelier_order() == :month_first
  expect RideLog { text: "03/04/2024 10" }.likelier_order() is none
}

test "the order only matters if it changes a ride" {
  expect RideLog { text: "03/04/2024 10" }.depends_on_order()
  expect not RideLog { text: "2024-03-04 10\n4 March 2024 10\n05/05/2024 10" }.depends_on_order()
}

test "a rest day's date still settles the order" {
  expect RideLog { text: "03/04/2024 10\n04/25/2024 0" }.likelier_order() == :month_first
  expect RideLog { text: "2024-03-04 10\n04/25/2024 0" }.depends_on_order()
}
