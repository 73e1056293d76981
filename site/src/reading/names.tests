import ../rules/days { Ride }
import ../rules/distance { Unit }
import ../rules/helpers { ride }
import ./entries { Entry, UnitWord }
import ./layouts { Separator, Sheet, UnitPlace, figure_cells, meaning_of }
import ./log { RideLog }
import ./reading { Reading, Skipped }

test "feet aren't counted as the log's own unit" {
  text = each(
    "Date,Distance (ft)\n2024-05-18,4000\n2024-05-19,30 km",
    "Date Distance (ft)\n2024-05-18 4000\n2024-05-19 30 km",
  )

  found = RideLog { text }.read()
  expect found.skipped.map(skipped => skipped.line) == [2]
  expect found.rides() == [Ride { ..ride("2024-05-19", 0.0), distance: 30 * Unit.kilometers.ticks }]
}

// `word` is none if the brackets have no unit that's known.
table Bracketed | written: Str | word: UnitWord? {
  feet          | "ft"         | none
  yards         | "in yards"   | none
  laps          | "laps"       | none
  empty         | ""           | none
  miles         | "mi"         | :mi
  kilometers    | "approx. km" | :km
  meters        | "m"          | :meters
}

test "a bare number is in the unit that its heading has in brackets, or else is reported" (
  entry: Entry,
  bracketed: Bracketed,
  place: UnitPlace,
  separator: Separator,
  unit: Unit,
) {
  (opens, closes) = each((" (", ")"), ("[", "]"))
  name = "Distance{opens}{bracketed.written}{closes}"
  sheet = Sheet { separator, is_backward: false, heading_unit: none, ending: :unix }
  heading = each(
    sheet.row(["Date", name, "Unit", "Climb (ft)"]),
    sheet.row(["Date", name, "", "Climb (m)"]),
    "Date {name} Climb (m)\n",
  )

  // Under a known unit, the cell after the distance is only read if it's headed as the unit.
  cells = figure_cells(entry, if bracketed.word is none { place } else { :spaced })
  text = heading + sheet.row([entry.date_text(:day_first)] + cells, quotes_all: true)
  found = RideLog { text, unit }.read()
  if (if entry.unit == :bare { bracketed.word } else { entry.unit }) is some(word) {
    expect found == meaning_of([Entry { ..entry, unit: word }], unit, 2)
  } else {
    expect found.rides() == [] and found.skipped.map(skipped => skipped.line) == [2]
  }
}

test "only the brackets in the distance's own heading matter, whatever is outside them" {
  heading = each("Date,Miles (tenths)", "Date Km [tens]", "Date,Distance (ft")
  expect RideLog { text: "{heading}\n2024-05-18,40" }.read()
    == Reading { skipped: [Skipped { line: 2, problem: :heading_unit }] }

  other = each(
    "Date (UTC),Distance",
    "Date,Distance,Climb (ft)",
    "Date Distance Climb (ft)",
    "Date (UTC) Distance",
  )
  expect RideLog { text: "{other}\n2024-05-18,40" }.read().rides() == [ride("2024-05-18", 40.0)]
}
