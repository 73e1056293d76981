import ../rules/distance { Unit }
import ../rules/helpers { ride }
import ./entries { Entry }
import ./helpers as reading_helpers { outdoor }
import ./layouts { Separator, Sheet, TwoDigits, meaning_of }
import ./log { RideLog }
import ./reading { Reading, Skipped }

test "kilometers that are named in the next cell aren't counted as miles" {
  text = each(
    "2024-05-18,100.584,km.",
    "2024-05-18,100.584,(km)",
    "2024-05-18,100.584,\u{a0}km",
    "2024-05-18\t100.584\t\tkm",
    "Date,Distance,\n2024-05-18,100.584,km",
    "Date,Distance,Distance unit\n2024-05-18,100.584,km",
  )

  expect RideLog { text }.read() == Reading { recorded: outdoor([ride("2024-05-18", 62.5)]) }
}

test "notes that begin with another unit are reported, unless the distance has its own" {
  found = RideLog {
    text: """
      2024-05-18, 100, km to the coast
      2024-05-19,42,5 km.
      2024-05-20, 30, Mile End loop
      2024-05-21, 40 mi, km markers missing
      2024-05-22, 50, Köln
      """,
  }.read()

  expect found.skipped
    == [Skipped { line: 1, problem: :unknown_unit }, Skipped { line: 2, problem: :split_figure }]
  expect found.rides()
    == [ride("2024-05-20", 30.0), ride("2024-05-21", 40.0), ride("2024-05-22", 50.0)]
}

table Dressing | before: Str | after: Str      | is_notes: Bool {
  plain        | ""          | ""              | false
  point        | ""          | "."             | false
  brackets     | "("         | ")"             | false
  hard_space   | "\u{a0}"    | ""              | false
  sentence     | ""          | " to the coast" | true
}

test "a distance is never counted in one unit while the next cell names another" (
  entry: Entry,
  dressing: Dressing,
  separator: Separator,
  unit: Unit,
) {
  heading = if dressing.is_notes {
    each(none, "", "Notes")
  } else {
    each(none, "", "Notes", "Units", "DistanceUnit")
  }

  word = if entry.unit == :bare {
    ""
  } else {
    "{dressing.before}{entry.unit.written}{dressing.after}"
  }

  sheet = Sheet { separator, is_backward: false, heading_unit: none, ending: :unix }
  row = sheet.row([entry.date_text(:day_first), entry.figure(), word], quotes_all: true)
  text = if heading is some(name) { sheet.row(["Date", "Distance", name]) + row } else { row }

  // Only notes may be reported, and only if it matters whether they begin with the unit.
  found = RideLog { text, unit }.read()
  if dressing.is_notes and entry.ride(unit) != Entry { ..entry, unit: :bare }.ride(unit) {
    expect found.rides() == [] and found.skipped.size == 1
  } else {
    expect found == meaning_of([entry], unit, text.lines().size)
  }
}

test "a heading that gives no unit doesn't hide kilometers" {
  found = RideLog {
    text: "Date,Distance,Notes\n2024-05-18,42,5 km\n2024-05-19,42,km to the coast\n2024-05-20,42,5",
  }.read()

  expect found.skipped
    == [Skipped { line: 2, problem: :split_figure }, Skipped { line: 3, problem: :unknown_unit }]
  expect found.rides() == [ride("2024-05-20", 42.0)]
}

test "under a heading with commas, a space doesn't make the next comma a decimal one" {
  expect RideLog { text: "Date,Distance,Notes\n2024-05-18, 42,5" }.read()
    == Reading { recorded: outdoor([ride("2024-05-18", 42.0)]) }
}

test "where a heading or a column gives the unit, the next cell is just notes" {
  notes = each("5 km of gravel", "km to the coast")
  text = each(
    "Date,Miles,Notes\n2024-05-18,42,{notes}",
    "Date,Distance,Notes,Unit\n2024-05-18,42,{notes},mi",
  )
  expect RideLog { text }.read() == Reading { recorded: outdoor([ride("2024-05-18", 42.0)]) }
}

table NextCells | written: Str {
  nothing       | ""
  number        | "5"
  decimals      | "5 km"
  own_cell      | "5,km"
  apart         | " 5 km"
  in_quotes     | `"5 km of gravel"`
  speed         | "18.5 km/h"
  kilometers    | "km to the coast"
  miles         | "Mile End loop"
  after_a_gap   | ",km to the coast"
  words         | "wet"
}

test "a row reads the same under a heading that gives no unit as it does with none" (
  whole: TwoDigits,
  next: NextCells,
  separator: Separator,
  unit: Unit,
) {
  figure = each("{whole}", "{whole}.5", "{whole} mi", "\"{whole}\"")
  heading = each("Date,Distance,Notes,More", "Date,Distance,Notes,More,Unit")
  row = "2024-05-18,{figure},{next.written}"
  text = "\n{row}".replace(",", separator.written)
  expect RideLog { text: heading.replace(",", separator.written) + text, unit }.read()
    == RideLog { text, unit }.read()
}

test "a space before a split figure doesn't hide its kilometers, nor do other columns" {
  text = each(
    "Date,Distance,Notes\n2024-05-18, 42,5 km",
    "Route,Distance,Notes,Date\nMoor,42,5 km,2024-05-18",
  )
  expect RideLog { text }.read()
    == Reading { skipped: [Skipped { line: 2, problem: :split_figure }] }
}
