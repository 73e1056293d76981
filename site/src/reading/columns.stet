// Finds the columns that matter in the heading of a spreadsheet or an export.
import ./cells { cell_at }
import ./figures { Measure, named_measure }
import ./names {
  has_unknown_unit, is_named_as_date, is_plainly_date, is_plainly_distance, is_unit_column,
  may_be_distance, measure_in,
}
import ./sports { is_cycling, is_indoor_sport, is_other_sport }
import ./words { words_in }

// `date` or `distance` is none if the heading leaves it unclear which column that is.
// `measure` is the unit that the heading gives, and `unit` is a column that gives one for each row.
// One of `sports` names a sport, while one of `kinds` may just as well say "commute" or "race".
// Only Strava's export has an `activity_id`.
pub data Columns {
  count: Int,
  date: Int?,
  is_date_plain: Bool,
  distance: Int?,
  measure: Measure?,
  is_unit_unknown: Bool,
  unit: Int?,
  sports: List<Int>,
  kinds: List<Int>,
  activity_id: Int?,
}

// Returns none unless the row names both a date and a distance.
pub fn columns_in(row: [Text]) -> Columns? {
  names = row.map(cell => words_in(cell).join(" "))
  is_strava_export = names.has("activity id") and names.has("activity date")
  dates = if is_strava_export { [try names.find("activity date")] } else { date_columns(names) }
  date = try dates.first()
  (distance, measure) = try if is_strava_export {
    strava_distance(names)
  } else {
    distance_column(names, date)
  }

  Columns {
    count: names.size,
    date: if dates.size == 1 { date } else { none },
    is_date_plain: is_plainly_date(names[date]),
    distance,
    measure,
    is_unit_unknown: has_unknown_unit(cell_at(row, distance)),
    unit: names.find_where(name => is_unit_column(name)),
    sports: columns_where(names, name => name is "activity type" | "sport" | "sport type"),
    kinds: columns_where(names, name => name is "type" | "activity"),
    activity_id: if is_strava_export { names.find("activity id") } else { none },
  }
}

// The columns that have the best claim to be the ride's date.
fn date_columns(names: [Text]) -> List<Int> {
  plain = columns_where(names, name => is_plainly_date(name))
  if not plain.is_empty() { return plain }
  named = columns_where(names, name => is_named_as_date(name))
  if not named.is_empty() { return named }

  // These may just as well have a weekday or an hour, so only a row can show that they're rivals.
  [names.find_where(name => name is "day" | "when" | "start time") else return []]
}

fn columns_where(names: [Text], is_wanted: fn(Str) -> Bool) -> List<Int> {
  List.filled_by(names.size, at => at).filter(at => is_wanted(names[at]))
}

// Whatever the rider's settings, Strava gives rounded kilometers and then exact meters.
fn strava_distance(names: [Text]) -> (Int?, Measure?)? {
  last = try names.find_last_where(name => name == "distance")
  (last, if names.find("distance") == last { :kilometers } else { :meters })
}

fn distance_column(names: [Text], date: Int) -> (Int?, Measure?)? {
  // "Mileage" beside "Distance" is likely to be the odometer's.
  plain = names.filter(name => is_plainly_distance(name))
  if plain.min_by(name => not name.contains("dist")) is some(name) {
    return (names.find(name), measure_in(name))
  }

  // Any other name might be a running total or a plan, so it only counts if it has no rival.
  at = names.find_where(name => may_be_distance(name))
    else return (try names.find_where(name => named_measure(name) == :meters), :meters)
  is_clear = names.count(name => may_be_distance(name)) == 1
    and (names[at].contains("dist") or at == date + 1)
  if is_clear { (at, measure_in(names[at])) } else { (none, none) }
}

pub fn Columns.is_ride(self, row: [Text]) -> Bool {
  if @sport_column(row) is some(at) { return is_cycling(cell_at(row, at)) }
  not @kinds.any(at => is_other_sport(cell_at(row, at)))
}

// This goes by the same cells that made the row a ride.
pub fn Columns.is_indoor(self, row: [Text]) -> Bool {
  if @sport_column(row) is some(at) { return is_indoor_sport(cell_at(row, at)) }
  @kinds.any(at => is_indoor_sport(cell_at(row, at)))
}

fn Columns.sport_column(self, row: [Text]) -> Int? {
  @sports.first_where(at => not cell_at(row, at).is_empty())
}
