// Writes rides at the end of a log. Each line gives its unit and its date in full, so it means the
// same whatever the log's own unit and order of dates are.
import csv
import ../rules/distance { Distance }
import ../rules/recorded { Recorded }
import ./figures { Measure }
import ./log { RideLog }

// `new_zone` is saved if the log has none. Returns none unless the log then reads as it did, with
// just these rides after its own. A zone that moves some of them can prevent that.
pub fn with_rides(
  log: RideLog,
  more: [Recorded],
  new_zone: Text?,
  browser_zone: Text?,
) -> RideLog? {
  claim if result is some(longer) {
    longer.or_in_zone(browser_zone).read().recorded
      == log.or_in_zone(browser_zone).read().recorded + more
  }

  // Nothing that she wrote or chose is lost, even if it can't be read.
  claim if result is some(longer) {
    longer.text.starts_with(log.text)
      and longer.unit == log.unit
      and longer.order == log.order
      and longer.zone == (log.zone else new_zone)
  }

  before = log.or_in_zone(browser_zone).read()
  wanted = before.recorded + more
  gap = if log.text.is_empty() or log.text.ends_with("\n") { "" } else { "\n" }

  // Only a column of sports can say that a ride is indoor. If one needs it they all get it, or a
  // winter's rides would change headings every few rows.
  has_sports = more.any(found => found.is_indoor)
  rows = try write_rows(more, has_sports)

  // A heading shields the rows from other columns or an open quote above, but is often just
  // clutter.
  for heading in ["", heading_for(is_strava_row(try more.first()), has_sports)] {
    longer = RideLog { ..log, text: log.text + gap + heading + rows, zone: log.zone else new_zone }
    after = longer.or_in_zone(browser_zone).read()
    if after.recorded == wanted and (not heading.is_empty() or after.skipped == before.skipped) {
      return longer
    }
  }

  none
}

table heading_for(is_strava_row: Bool, has_sports: Bool) -> Str {
  false | false => "Date Distance\n"
  false | true  => "Date,Distance,Activity Type\n"
  true  | false => "Activity ID,Activity Date,Distance\n"
  true  | true  => "Activity ID,Activity Date,Distance,Activity Type\n"
}

// It goes under Strava's heading even if its ID is blank, so that it still moves with the zone.
fn is_strava_row(found: Recorded) -> Bool { found.activity is not none }

// The first row's heading is left out.
fn write_rows(more: [Recorded], has_sports: Bool) -> Text? {
  var text = "", rows = csv.Writer.for_programs(',', line_ending: :lf)
  for at, found in more {
    if at > 0 and is_strava_row(found) != is_strava_row(more[at - 1]) {
      text.add(heading_for(is_strava_row(found), has_sports))
    }

    distance = try write_distance(found.ride.distance)
    var cells: List<Text> = match found.activity {
      some(activity) => [activity.id, activity.start, distance]
      none => ["{found.ride.date}", distance]
    }

    if has_sports {
      cells.push(if found.is_indoor { "Indoor Ride" } else { "Ride" })
    }

    if has_sports or is_strava_row(found) {
      rows.write_row(cells)
      text.add(rows.take_text())
    } else {
      text.add("{cells.join(" ")}\n")
    }
  }

  text
}

// The shortest way to write it exactly. Any distance that was read has one, in its own unit.
fn write_distance(distance: Distance) -> Text? {
  Measure.all.filter_map(measure => write_exactly(distance, measure)).min_by(text => text.size)
}

fn write_exactly(distance: Distance, measure: Measure) -> Text? {
  (whole, rest) = (distance / measure.ticks, distance % measure.ticks)
  millionths = (rest * 1_000_000).ceil_div(measure.ticks)
  if millionths * measure.ticks / 1_000_000 != rest { return none }

  var decimals = millionths.zero_pad(6)
  while decimals.ends_with("0") { decimals.truncate(decimals.size - 1) }

  point = if decimals.is_empty() { "" } else { "." }
  "{whole}{point}{decimals} {measure.symbol}"
}
