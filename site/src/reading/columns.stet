// Finds the columns that matter in the heading of a spreadsheet or an export.
import ./figures { Measure, named_measure }
import ./words { words_in }

// `measure` is the unit that the heading gives, and `unit` is a column that gives one for each row.
// A `sport` column names a sport, while a `kind` column may just as well say "commute" or "race".
pub data Columns {
  count: Int,
  date: Int,
  distance: Int,
  measure: Measure?,
  unit: Int?,
  sport: Int?,
  kind: Int?,
}

const cycling: List<Text> = ["ride", "cycl", "bik"]

const not_cycling: List<Text> = [
  "run", "running", "walk", "walking", "hike", "hiking", "swim", "swimming", "rowing", "workout",
]

// Returns none unless the row names both a date and a distance.
pub fn columns_in(row: [Text]) -> Columns? {
  names = row.map(cell => words_in(cell).join(" "))
  date = names.find_where(name => words_in(name).has("date"))
    else try names.find_where(name => name is "day" | "when" | "start time")
  (distance, measure) = try distance_column(names)
  Columns {
    count: names.size,
    date,
    distance,
    measure,
    unit: names.find_where(name => name is "unit" | "units" | "distance unit" | "distance units"),
    sport: names.find_where(name => name is "activity type" | "sport"),
    kind: names.find("type"),
  }
}

fn distance_column(names: [Text]) -> (Int, Measure?)? {
  // Whatever the rider's settings, Strava gives rounded kilometers and then exact meters.
  if names.has("activity id") and names.has("activity date") {
    last = try names.find_last_where(name => name == "distance")
    return (last, if names.find("distance") == last { :kilometers } else { :meters })
  }

  at = names.find_where(name => name.contains("dist"))
    else try names.find_where(name => name == "mileage" or named_measure(name) is not none)
  (at, measure_in(names[at]))
}

fn measure_in(name: Str) -> Measure? {
  words = words_in(name)
  if words.filter_map(word => named_measure(word)).first() is some(named) { return named }
  if words.has("m") { :meters } else { none }
}

pub fn Columns.is_ride(self, row: [Text]) -> Bool {
  sport = cell_at(row, @sport).lower_ascii()
  if not sport.is_empty() { return cycling.any(word => sport.contains(word)) }
  not not_cycling.has(cell_at(row, @kind).lower_ascii())
}

// A row may leave off its last cells, which then count as empty.
pub fn cell_at(row: [Text], column: Int?) -> Str {
  if column is some(at) and row.get(at) is some(cell) { cell.trim() } else { "" }
}
