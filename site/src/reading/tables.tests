import ../rules/helpers { ride }
import ./exports { strava_heading }
import ./helpers as reading_helpers { indoor, outdoor }
import ./reading { Skipped }

fn read(lines: [Text]) -> Reading? {
  read_table(lines.join("\n"), :miles, :day_first, Zone.new_utc())
}

test "Strava's export is read from its exact meters, without the other sports" {
  found = read([
    strava_heading.replace("Distance,Distance", "Distance,Moving Time,Distance"),
    `1,"May 18, 2024, 7:30:00 AM","Up, and over",Ride,100.58,14000,100584.0`,
    `2,"May 19, 2024, 7:30:00 AM",Parkrun,Run,5.00,1500,5000.0`,
    `3,"May 20, 2024, 6:30:00 PM",Indoors,Virtual Ride,40.23,5000,40233.6`,
  ])

  expect found == Reading {
    recorded: [
      Recorded {
        ride: ride("2024-05-18", 62.5),
        activity: Activity { id: "1", start: "2024-05-18 7:30:00 AM" },
      },
      Recorded {
        ride: ride("2024-05-20", 25.0),
        activity: Activity { id: "3", start: "2024-05-20 6:30:00 PM" },
        is_indoor: true,
      },
    ],
    other_sports: 1,
    has_strava_rows: true,
  }
}

test "Garmin's export is in the rider's own unit" {
  found = read([
    "Activity Type,Date,Favorite,Title,Distance,Calories",
    `Road Cycling,2024-05-18 07:30:00,false,"Dales","62.50","2,100"`,
    `Pool Swim,2024-05-19 07:30:00,false,"Laps","1,500","300"`,
  ])

  expect found == Reading { recorded: outdoor([ride("2024-05-18", 62.5)]), other_sports: 1 }
}

test "a spreadsheet's unit comes from its heading or its row" {
  text = each(
    "My rides\nDay\tDate\tKm\nSat\t18/05/2024\t100,5840",
    "Date;Distance (km);Type\n18.05.2024;100,5840;commute",
    "start_date,distance_m\n2024-05-18,100584",
    "Date,Distance [m]\n2024-05-18,100584",
    "Date,Distance in m\n2024-05-18,100584",
    "Distance,Unit,Date\n100.584,km,2024-05-18\n,,",
  )

  expect read([text]) == Reading { recorded: outdoor([ride("2024-05-18", 62.5)]) }
}

test "a row that can't be trusted is reported by its line" {
  found = read([
    "Date,Name,Distance",
    "2024-05-18,Stage,3,40",
    "2024-05-19,Short",
    "2024-05-20,Fine,30",
    `2024-05-21,"Open,50`,
  ])

  expect found?.rides() == [ride("2024-05-20", 30.0)]
  expect found?.skipped == [
    Skipped { line: 2, problem: :extra_cells },
    Skipped { line: 3, problem: :no_distance },
    Skipped { line: 5, problem: :broken_quote },
  ]
}

test "a ride's notes aren't taken for a heading" {
  expect read(["2024-05-18,40,first date,long distance", "2024-05-19,30,,"]) is none
}

test "indoor and e-bike rides are kept, and a repeated row is a second ride" {
  sport = each("Indoor Cycling", "E-Bike Ride", "eBiking", "Mountain Biking", "")
  row = "2024-05-18,{sport},30"
  meant = Recorded { ride: ride("2024-05-18", 30.0), is_indoor: sport == "Indoor Cycling" }
  expect read(["Date,Activity Type,Distance", row, row]) == Reading { recorded: [meant, meant] }
}

test "a column of types only leaves out the rows that name another sport" {
  expect read(["Date,Type,Distance", "2024-05-18,School run,3", "2024-05-19,Run,5"])
    == Reading { recorded: outdoor([ride("2024-05-18", 3.0)]), other_sports: 1 }
}

test "another column isn't taken for the distance or the date" {
  text = each(
    "Date,Miles,Total distance\n2024-05-18,30,1000",
    "Date,Planned distance,Distance\n2024-05-18,100,30",
    "Date,Mileage,Distance\n2024-05-18,1000,30",
    "Date,District,Miles\n2024-05-18,75,30",
    "Date,Minutes,Miles ridden\n2024-05-18,120,30",
    "Upload date,Date,Miles\n2024-06-01,2024-05-18,30",
    "Distance by date\nDate,Miles\n2024-05-18,30",
  )

  expect read([text]) == Reading { recorded: outdoor([ride("2024-05-18", 30.0)]) }
}

test "the rows are reported if it isn't clear which column is the distance" {
  heading = each("Date,Run distance,Bike distance", "Date,Ride,Total miles")
  expect read([heading, "2024-05-18,10,100"])
    == Reading { skipped: [Skipped { line: 2, problem: :unclear_column }] }
}

test "a less plain name is the distance if it has no rival" {
  text = each(
    "Date,Avg km/h,Total distance (km)\n2024-05-18,25,100.584",
    "Date,Km cycled\n2024-05-18,100.584",
    "Date,Meters\n2024-05-18,100584",
  )

  expect read([text]) == Reading { recorded: outdoor([ride("2024-05-18", 62.5)]) }
}

test "rows that fall between two ditto marks are reported" {
  found = read([
    "Date,Route,Distance",
    "2024-05-18,Moor,40",
    `2024-05-19,",50`,
    `2024-05-20,",60`,
    "2024-05-21,Coast,70",
  ])

  expect found?.rides() == [ride("2024-05-18", 40.0), ride("2024-05-21", 70.0)]
  expect found?.skipped.map(skipped => skipped.line) == [3, 4]
}

test "a quote that stops the reading is reported on the line where it opens" {
  found = read(["Date,Distance,Notes", `2024-05-18,40,"Big`, "2024-05-19,50,", `2024-05-20,60,"b"`])
  expect found == Reading { skipped: [Skipped { line: 2, problem: :broken_quote }] }
}

test "notes may begin with a quoted word, or run over several lines" {
  notes = each(`"Big" loop`, "\"Wet,\n2020-01-01 was wetter\"")
  expect read(["Date,Distance,Notes", "2024-05-18,40,{notes}", "2024-05-19,50,"])
    == Reading { recorded: outdoor([ride("2024-05-18", 40.0), ride("2024-05-19", 50.0)]) }
}

type Column = Int where 0 <= it <= 2

table Remark | written: Str {
  plain      | "Moor"
  ditto      | `"`
  opens      | `"Big loop`
  closes     | `new 29"`
  word       | `"Big" loop`
  whole      | `"Big loop"`
  empty      | `""`
}

test "every row is read as written or reported, whatever quotes its notes have" (
  remarks: List<Remark>,
  notes_at: Column,
) {
  var heading: List<Text> = ["Date", "Distance"]
  heading.insert(notes_at, "Notes")
  var lines: List<Text> = [heading.join(",")]
  var written = List<Ride>()
  for at, remark in remarks {
    meant = ride("2024-05-{(at % 28 + 1).zero_pad(2)}", F64(at + 1))
    var cells: List<Text> = ["{meant.date}", "{at + 1}"]
    cells.insert(notes_at, remark.written)
    lines.push(cells.join(","))
    written.push(meant)
  }

  // The report of a broken quote says that the rest is left out too.
  found = read(lines) else panic("there's a heading")
  var unreported = List<Ride>()
  for at, meant in written {
    report = found.skipped.first_where(skipped => skipped.line == at + 2)
    if report?.problem == :broken_quote { break }
    if report is none { unreported.push(meant) }
  }

  expect found.rides() == unreported
  if remarks.all(remark => remark is not :ditto | :opens) { expect found.rides() == written }
}

test "another sport isn't counted as a ride" {
  (heading, sport) = each(
    ("Activity Type", "Motorcycling"),
    ("sport_type", "Run"),
    ("Activity", "Run"),
    ("Type", "Trail Run"),
  )

  expect read(["Date,{heading},Distance", "2024-05-18,{sport},200"]) == Reading { other_sports: 1 }
}

test "a title under Activity doesn't hide another sport under Type" {
  expect read(["Date,Activity,Type,Distance", "2024-05-18,Round the park,Run,5"])
    == Reading { other_sports: 1 }
}

test "a mountain bike ride isn't left out as another sport" {
  expect read(["Date,Sport,Distance", "2024-05-18,MTB,20"])
    == Reading { recorded: outdoor([ride("2024-05-18", 20.0)]) }
}

const rides: List<Text> = [
  "Ride",
  "Virtual Ride",
  "E-Mountain Bike Ride",
  "Gravel Ride",
  "Handcycle",
  "Velomobile",
  "Cycling",
  "Cyclocross",
  "Gravel/Unpaved Cycling",
  "Downhill Biking",
  "BMX",
  "MTB",
  "Bike",
  "Road",
  "Gravel",
]

const other_sports: List<Text> = [
  "Run", "Trail Run", "Virtual Run", "Treadmill Running", "Road Running", "Walk", "Casual Walking",
  "Hike", "Swim", "Pool Swim", "Open Water Swimming", "Rowing", "Virtual Row", "Kayaking",
  "Canoeing", "Sail", "Alpine Ski", "Cross Country Skiing", "Snowboard", "Snowshoe", "Inline Skate",
  "Workout", "Motorcycling", "Motorbike Ride", "Horse Ride", "Horseback Riding",
]

test "a row counts just if its sport is cycling, however that's headed and spelled" {
  heading = each("Activity Type", "Sport", "Sport Type", "sportType", "Type", "Activity")
  name = (rides + other_sports)[each(0..rides.size + other_sports.size)]
  spelled = each(name, name.replace(" ", ""), name.lower_ascii().replace(" ", "_"))
  meant = Recorded { ride: ride("2024-05-18", 20.0), is_indoor: name == "Virtual Ride" }
  expect read(["Date,{heading},Distance", "2024-05-18,{spelled},20"])
    == if rides.has(name) { Reading { recorded: [meant] } } else { Reading { other_sports: 1 } }
}

test "a ride is indoor if its sport says indoor or virtual, anywhere and in any case" {
  heading = each("Activity Type", "Sport", "Sport Type", "Type", "Activity")
  sport = each("Indoor Cycling", "VIRTUALRIDE", "indoor_cycling", "Bike (inDoors)")
  rows = ["Ride", sport, "Turbo ride"].map(name => "2024-05-18,{name},20")
  expect read(["Date,{heading},Distance"] + rows)?.recorded.map(found => found.is_indoor)
    == [false, true, false]
}

test "no other column makes a ride indoor" {
  heading = each("Title", "Activity Name", "Notes", "Type", "Activity")
  expect read(["Date,{heading},Sport,Distance", "2024-05-18,Indoor,Ride,20"])
    == Reading { recorded: outdoor([ride("2024-05-18", 20.0)]) }
}

test "where the sport is blank, either the type or the activity can say that a ride is indoor" {
  rows: List<Text> = ["2024-05-18,,Out,Indoor,20", "2024-05-18,,Indoor track,,20"]
  expect read(["Date,Sport,Activity,Type,Distance"] + rows)
    == Reading { recorded: indoor(List.filled(2, ride("2024-05-18", 20.0))) }
}

table SportColumn | heading: Str    | gives_sport: Bool {
  activity_type   | "Activity Type" | true
  sport           | "Sport"         | true
  sport_type      | "Sport Type"    | true
  activity        | "Activity"      | false
  kind            | "Type"          | false
}

type Known = as_cycling | as_other | neither

table SportCell | written: Str    | known: Known | is_indoor: Bool {
  blank         | ""              | :neither     | false
  race          | "Race"          | :neither     | false
  indoor        | "Indoor"        | :neither     | true
  cycling       | "Cycling"       | :as_cycling  | false
  road          | "Road"          | :as_cycling  | false
  virtual       | "Virtual Ride"  | :as_cycling  | true
  running       | "Running"       | :as_other    | false
  rowing        | "Indoor Rowing" | :as_other    | true
}

test "no column hides what another says of the sport, unless it gives the sport itself" (
  drawn: List<(SportColumn, SportCell)>,
) {
  columns = drawn[..min(drawn.size, 4)]
  found = read([
    (["Date", "Miles"] + columns.map(((column, _)) => column.heading)).join(","),
    (["2024-05-18", "20"] + columns.map(((_, cell)) => cell.written)).join(","),
  ])

  given = columns.first_where(((column, cell)) => column.gives_sport and cell != :blank)
  (is_ride, is_indoor) = match given {
    some((_, cell)) => (cell.known == :as_cycling, cell.is_indoor)
    none => (
      columns.all(((_, cell)) => cell.known != :as_other),
      columns.any(((_, cell)) => cell.is_indoor),
    )
  }

  meant = Recorded { ride: ride("2024-05-18", 20.0), is_indoor }
  expect found == if is_ride { Reading { recorded: [meant] } } else { Reading { other_sports: 1 } }
}
