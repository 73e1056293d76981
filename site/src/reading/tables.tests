import ../rules/helpers { ride }
import ./exports { strava_heading }
import ./helpers as reading_helpers { outdoor, read_rows }
import ./reading { Skipped }

test "Strava's export is read from its exact meters, without the other sports" {
  found = read_rows([
    strava_heading.replace("Distance,Distance", "Distance,Moving Time,Distance"),
    `1,"May 18, 2024, 7:30:00 AM","Up, and over",Ride,100.58,14000,100584.0`,
    `2,"May 19, 2024, 7:30:00 AM",Parkrun,Run,5.00,1500,5000.0`,
    `3,"May 20, 2024, 6:30:00 PM",Indoors,Virtual Ride,40.23,5000,40233.6`,
  ])

  expect found == Reading {
    recorded: [
      Recorded {
        ride: ride("2024-05-18", 62.5),
        activity: Activity { id: "1", start: "2024-05-18 7:30:00 AM" },
      },
      Recorded {
        ride: ride("2024-05-20", 25.0),
        activity: Activity { id: "3", start: "2024-05-20 6:30:00 PM" },
        is_indoor: true,
      },
    ],
    other_sports: 1,
    has_strava_rows: true,
  }
}

test "Garmin's export is in the rider's own unit" {
  found = read_rows([
    "Activity Type,Date,Favorite,Title,Distance,Calories",
    `Road Cycling,2024-05-18 07:30:00,false,"Dales","62.50","2,100"`,
    `Pool Swim,2024-05-19 07:30:00,false,"Laps","1,500","300"`,
  ])

  expect found == Reading { recorded: outdoor([ride("2024-05-18", 62.5)]), other_sports: 1 }
}

test "a spreadsheet's unit comes from its heading or its row" {
  text = each(
    "My rides\nDay\tDate\tKm\nSat\t18/05/2024\t100,5840",
    "Date;Distance (km);Type\n18.05.2024;100,5840;commute",
    "start_date,distance_m\n2024-05-18,100584",
    "Date,Distance [m]\n2024-05-18,100584",
    "Date,Distance in m\n2024-05-18,100584",
    "Distance,Unit,Date\n100.584,km,2024-05-18\n,,",
  )

  expect read_rows([text]) == Reading { recorded: outdoor([ride("2024-05-18", 62.5)]) }
}

test "a row that can't be trusted is reported by its line" {
  found = read_rows([
    "Date,Name,Distance",
    "2024-05-18,Stage,3,40",
    "2024-05-19,Short",
    "2024-05-20,Fine,30",
    `2024-05-21,"Open,50`,
  ])

  expect found?.rides() == [ride("2024-05-20", 30.0)]
  expect found?.skipped == [
    Skipped { line: 2, problem: :extra_cells },
    Skipped { line: 3, problem: :no_distance },
    Skipped { line: 5, problem: :broken_quote },
  ]
}

test "rows that fall between two ditto marks are reported" {
  found = read_rows([
    "Date,Route,Distance",
    "2024-05-18,Moor,40",
    `2024-05-19,",50`,
    `2024-05-20,",60`,
    "2024-05-21,Coast,70",
  ])

  expect found?.rides() == [ride("2024-05-18", 40.0), ride("2024-05-21", 70.0)]
  expect found?.skipped.map(skipped => skipped.line) == [3, 4]
}

test "a quote that stops the reading is reported on the line where it opens" {
  found =
    read_rows(["Date,Distance,Notes", `2024-05-18,40,"Big`, "2024-05-19,50,", `2024-05-20,60,"b"`])
  expect found == Reading { skipped: [Skipped { line: 2, problem: :broken_quote }] }
}

test "notes may begin with a quoted word, or run over several lines" {
  notes = each(`"Big" loop`, "\"Wet,\n2020-01-01 was wetter\"")
  expect read_rows(["Date,Distance,Notes", "2024-05-18,40,{notes}", "2024-05-19,50,"])
    == Reading { recorded: outdoor([ride("2024-05-18", 40.0), ride("2024-05-19", 50.0)]) }
}

type Column = Int where 0 <= it <= 2

table Remark | written: Str {
  plain      | "Moor"
  ditto      | `"`
  opens      | `"Big loop`
  closes     | `new 29"`
  word       | `"Big" loop`
  whole      | `"Big loop"`
  empty      | `""`
}

test "every row is read as written or reported, whatever quotes its notes have" (
  remarks: List<Remark>,
  notes_at: Column,
) {
  var heading: List<Text> = ["Date", "Distance"]
  heading.insert(notes_at, "Notes")
  var lines: List<Text> = [heading.join(",")]
  var written = List<Ride>()
  for at, remark in remarks {
    meant = ride("2024-05-{(at % 28 + 1).zero_pad(2)}", F64(at + 1))
    var cells: List<Text> = ["{meant.date}", "{at + 1}"]
    cells.insert(notes_at, remark.written)
    lines.push(cells.join(","))
    written.push(meant)
  }

  // The report of a broken quote says that the rest is left out too.
  found = read_rows(lines) else panic("there's a heading")
  var unreported = List<Ride>()
  for at, meant in written {
    report = found.skipped.first_where(skipped => skipped.line == at + 2)
    if report?.problem == :broken_quote { break }
    if report is none { unreported.push(meant) }
  }

  expect found.rides() == unreported
  if remarks.all(remark => remark is not :ditto | :opens) { expect found.rides() == written }
}
