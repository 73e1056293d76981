import ../rules/helpers { ride }
import ./entries { Entry }
import ./helpers as reading_helpers { outdoor, read_rows }
import ./layouts { Line, Separator, Sheet }
import ./log { RideLog }
import ./reading { Skipped }

test "a heading counts wherever it is" {
  start = each("2024-05-18 40\n", "Date,Miles\n2024-05-18,40\n")
  more = each(
    "Date,Km\n2024-05-19,100.584",
    "Date\tCalories\tKm\n2024-05-19\t900\t100.584",
    "Date Distance (km)\n2024-05-19 100.584",
  )

  expect RideLog { text: start + more }.read()
    == Reading { recorded: outdoor([ride("2024-05-18", 40.0), ride("2024-05-19", 62.5)]) }
}

test "a title isn't reported, and neither notes nor a total is taken for a heading" {
  found = RideLog {
    text: "My rides\n\nDate,Miles,Unit,Notes\n2024-05-18,40,mi,Date\nYear to date,,km\n2024-05-19,30",
  }.read()

  expect found.rides() == [ride("2024-05-18", 40.0), ride("2024-05-19", 30.0)]
  expect found.skipped == [Skipped { line: 5, problem: :no_date }]
}

test "four lines above a heading are a title, and five are reported" {
  (title, table) = ("My rides\nSpring\nBy bike\nAll mine", "Date,Miles\n2024-05-18,30")
  expect RideLog { text: "{title}\n{table}" }.read()
    == Reading { recorded: outdoor([ride("2024-05-18", 30.0)]) }

  found = RideLog { text: "{title}\nEnjoy\n{table}" }.read()
  expect found.rides() == [ride("2024-05-18", 30.0)]
  expect found.skipped.map(skipped => skipped.line) == [1, 2, 3, 4, 5]
}

test "minutes aren't ranked as miles under a heading that isn't understood" {
  heading = each("Datum,Minuten,Strecke", "Date,Time,Length")
  found = RideLog { text: "{heading}\n2024-05-18,95,40" }.read()
  expect found.rides() == [] and found.skipped.map(skipped => skipped.line) == [1, 2]
}

test "a row is still read if it has one number, or no such heading" {
  expect RideLog { text: "Datum;Strecke\n2024-05-18;40" }.read().rides()
    == [ride("2024-05-18", 40.0)]
  top = each("", "My rides\n", "\"Rides, mine\"\n", "Rides, 2024\n", ",,\n", "May,,\n")
  expect RideLog { text: "{top}2024-05-18,95,40" }.read().rides() == [ride("2024-05-18", 95.0)]
}

table ExtraCell | written: Str | is_number: Bool {
  minutes       | "95"         | true
  hours         | "1,5"        | true
  frost         | "-3.5"       | true
  clock         | "1h35"       | false
  notes         | "lap 2 of 3" | false
}

test "under an unknown heading, just the rows with several numbers are read differently" (
  line: Line,
  extras: List<ExtraCell>,
  separator: Separator,
  order: DateOrder,
) {
  before = extras[..min(extras.size, 2)]
  row = line.write(order, before: before.map(extra => Text(extra.written)))
  heading = ["Datum", "Dauer", "Länge"].join(separator.written)
  found = RideLog { text: "{heading}\n{row}", order }.read()

  is_bare = line.entry.unit == :bare or line.place == :own_cell
  if before.count(extra => extra.is_number) + Int(is_bare) > 1 {
    expect found.rides() == [] and found.skipped.map(skipped => skipped.line) == [1, 2]
    expect found.skipped[1].problem.advice().contains("Date and Miles or Km")
  } else {
    expect found == RideLog { text: "Rides\n{row}", order }.read()
  }
}

test "an unknown heading holds wherever it stands, until one that's understood" (
  sheet: Sheet,
  entry: Entry,
) {
  plain = Sheet { ..sheet, is_backward: false }
  above = each([], ["Date", "Miles", "Notes"], ["Date", "Sport", "Miles"], ["Day", "Km", "Climb"])
  date = entry.date_text(:day_first)
  text = plain.row(above.map(name => Text(name)))
    + plain.row(["Datum", "Minuten", "Strecke"])
    + plain.row([date, "95", entry.figure()])
    + plain.row(["Date", "Minutes", "Miles"])
    + plain.row([date, "95", "40"])

  found = RideLog { text }.read()
  expect found.rides() == [ride("{entry.ride(:miles).date}", 40.0)]
  expect found.skipped.any(
    skipped => skipped.line == 3 and skipped.problem.advice().contains("Date and")
  )
}

test "a date, a decimal comma or a quoted note isn't a second number" {
  text = each(
    "Datum, Strecke\nMay 18, 2024, 42,5",
    "Datum,Strecke,Notiz\n2024-05-18,\"42,5\",\"nass, 3, kalt\"",
    "Date;Miles\nDatum;Strecke\n18.05.2024;42,5",
  )

  expect RideLog { text }.read().rides() == [ride("2024-05-18", 42.5)]
}

test "a row gets the advice about its heading, even if its date doesn't come first" {
  found = RideLog { text: "Nr|Datum|Strecke\n1|18.05.2024|40" }.read()
  expect found.skipped.last() == Skipped { line: 2, problem: :unknown_heading(1) }
}

test "a table goes on after its own heading, a month's name or the second line of a note" {
  between = each("Day,Miles,Minutes,Notes", "June,,,", ",,,", "2024-05-31,,,\"Wet,\nand, cold\"")
  found = RideLog { text: "Day,Miles,Minutes,Notes\n{between}\n2024-06-01,40,95," }.read()
  expect found.rides() == [ride("2024-06-01", 40.0)]
}

table LogLine  | written: Str                | is_ride: Bool {
  with_minutes | "2024-05-18,30,120,fine"    | true
  with_upload  | "2024-05-18,30,,2024-06-01" | true
  bare         | "2024-05-18,30"             | true
  heading      | "Date,Miles,Minutes,Notes"  | false
  blank        | ""                          | false
  rest_day     | "rest day,,,rain"           | false
  sick         | "sick,in bed"               | false
}

test "removing the lines that the advice names brings back every ride" (drawn: List<LogLine>) {
  var lines = drawn
  loop {
    found = RideLog { text: lines.map(line => line.written).join("\n") }.read()
    lost = found.skipped.last_where(skipped => lines[skipped.line - 1].is_ride) else {
      expect found.rides()
        == List.filled(drawn.count(line => line.is_ride), ride("2024-05-18", 30.0))
      return
    }

    blamed = lines[..lost.line].find_last_where(line => line is :rest_day | :sick)
      else panic("a ride was lost for no reason")
    expect lost.problem.advice().starts_with("Line {blamed + 1} was taken for a heading. Remove it")
    _ = lines.remove(blamed)
  }
}

test "a ride's notes aren't taken for a heading" {
  expect read_rows(["2024-05-18,40,first date,long distance", "2024-05-19,30,,"]) is none
}
