import ../rules/helpers { ride }
import ../rules/recorded { Recorded }
import ./helpers as reading_helpers { indoor, outdoor, read_rows }
import ./reading { Reading }

test "indoor and e-bike rides are kept, and a repeated row is a second ride" {
  sport = each("Indoor Cycling", "E-Bike Ride", "eBiking", "Mountain Biking", "")
  row = "2024-05-18,{sport},30"
  meant = Recorded { ride: ride("2024-05-18", 30.0), is_indoor: sport == "Indoor Cycling" }
  expect read_rows(["Date,Activity Type,Distance", row, row])
    == Reading { recorded: [meant, meant] }
}

test "a column of types only leaves out the rows that name another sport" {
  expect read_rows(["Date,Type,Distance", "2024-05-18,School run,3", "2024-05-19,Run,5"])
    == Reading { recorded: outdoor([ride("2024-05-18", 3.0)]), other_sports: 1 }
}

test "another sport isn't counted as a ride" {
  (heading, sport) = each(
    ("Activity Type", "Motorcycling"),
    ("sport_type", "Run"),
    ("Activity", "Run"),
    ("Type", "Trail Run"),
  )

  expect read_rows(["Date,{heading},Distance", "2024-05-18,{sport},200"])
    == Reading { other_sports: 1 }
}

test "a title under Activity doesn't hide another sport under Type" {
  expect read_rows(["Date,Activity,Type,Distance", "2024-05-18,Round the park,Run,5"])
    == Reading { other_sports: 1 }
}

test "a mountain bike ride isn't left out as another sport" {
  expect read_rows(["Date,Sport,Distance", "2024-05-18,MTB,20"])
    == Reading { recorded: outdoor([ride("2024-05-18", 20.0)]) }
}

const rides: List<Text> = [
  "Ride",
  "Virtual Ride",
  "E-Mountain Bike Ride",
  "Gravel Ride",
  "Handcycle",
  "Velomobile",
  "Cycling",
  "Cyclocross",
  "Gravel/Unpaved Cycling",
  "Downhill Biking",
  "BMX",
  "MTB",
  "Bike",
  "Road",
  "Gravel",
]

const not_rides: List<Text> = [
  "Run", "Trail Run", "Virtual Run", "Treadmill Running", "Road Running", "Walk", "Casual Walking",
  "Hike", "Swim", "Pool Swim", "Open Water Swimming", "Rowing", "Virtual Row", "Kayaking",
  "Canoeing", "Sail", "Alpine Ski", "Cross Country Skiing", "Snowboard", "Snowshoe", "Inline Skate",
  "Workout", "Motorcycling", "Motorbike Ride", "Horse Ride", "Horseback Riding",
]

test "a row counts just if its sport is cycling, however that's headed and spelled" {
  heading = each("Activity Type", "Sport", "Sport Type", "sportType", "Type", "Activity")
  name = (rides + not_rides)[each(0..rides.size + not_rides.size)]
  spelled = each(name, name.replace(" ", ""), name.lower_ascii().replace(" ", "_"))
  meant = Recorded { ride: ride("2024-05-18", 20.0), is_indoor: name == "Virtual Ride" }
  expect read_rows(["Date,{heading},Distance", "2024-05-18,{spelled},20"])
    == if rides.has(name) { Reading { recorded: [meant] } } else { Reading { other_sports: 1 } }
}

test "a ride is indoor if its sport says indoor or virtual, anywhere and in any case" {
  heading = each("Activity Type", "Sport", "Sport Type", "Type", "Activity")
  sport = each("Indoor Cycling", "VIRTUALRIDE", "indoor_cycling", "Bike (inDoors)")
  rows = ["Ride", sport, "Turbo ride"].map(name => "2024-05-18,{name},20")
  expect read_rows(["Date,{heading},Distance"] + rows)?.recorded.map(found => found.is_indoor)
    == [false, true, false]
}

test "no other column makes a ride indoor" {
  heading = each("Title", "Activity Name", "Notes", "Type", "Activity")
  expect read_rows(["Date,{heading},Sport,Distance", "2024-05-18,Indoor,Ride,20"])
    == Reading { recorded: outdoor([ride("2024-05-18", 20.0)]) }
}

test "where the sport is blank, either the type or the activity can say that a ride is indoor" {
  rows: List<Text> = ["2024-05-18,,Out,Indoor,20", "2024-05-18,,Indoor track,,20"]
  expect read_rows(["Date,Sport,Activity,Type,Distance"] + rows)
    == Reading { recorded: indoor(List.filled(2, ride("2024-05-18", 20.0))) }
}

table SportColumn | heading: Str    | gives_sport: Bool {
  activity_type   | "Activity Type" | true
  sport           | "Sport"         | true
  sport_type      | "Sport Type"    | true
  activity        | "Activity"      | false
  kind            | "Type"          | false
}

type Known = as_cycling | as_other | neither

table SportCell | written: Str    | known: Known | is_indoor: Bool {
  blank         | ""              | :neither     | false
  race          | "Race"          | :neither     | false
  indoor        | "Indoor"        | :neither     | true
  cycling       | "Cycling"       | :as_cycling  | false
  road          | "Road"          | :as_cycling  | false
  virtual       | "Virtual Ride"  | :as_cycling  | true
  running       | "Running"       | :as_other    | false
  rowing        | "Indoor Rowing" | :as_other    | true
}

test "no column hides what another says of the sport, unless it gives the sport itself" (
  drawn: List<(SportColumn, SportCell)>,
) {
  columns = drawn[..min(drawn.size, 4)]
  found = read_rows([
    (["Date", "Miles"] + columns.map(((column, _)) => column.heading)).join(","),
    (["2024-05-18", "20"] + columns.map(((_, cell)) => cell.written)).join(","),
  ])

  given = columns.first_where(((column, cell)) => column.gives_sport and cell != :blank)
  (is_ride, is_indoor) = match given {
    some((_, cell)) => (cell.known == :as_cycling, cell.is_indoor)
    none => (
      columns.all(((_, cell)) => cell.known != :as_other),
      columns.any(((_, cell)) => cell.is_indoor),
    )
  }

  meant = Recorded { ride: ride("2024-05-18", 20.0), is_indoor }
  expect found == if is_ride { Reading { recorded: [meant] } } else { Reading { other_sports: 1 } }
}
