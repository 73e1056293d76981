// Writes rides at the end of a log. Each line gives its unit and its date in full, so it means the
// same whatever the log's own unit and order of dates are.
import csv
import ../rules/distance { Distance }
import ../rules/recorded { Recorded }
import ./figures { Measure }
import ./log { RideLog }

const plain_heading = "Date Distance\n"
const strava_heading = "Activity ID,Activity Date,Distance\n"

// `new_zone` is saved if the log has none. Returns none unless the log then reads as it did, with
// just these rides after its own. A zone that moves some of them can prevent that.
pub fn with_rides(
  log: RideLog,
  more: [Recorded],
  new_zone: Text?,
  browser_zone: Text?,
) -> RideLog? {
  claim if result is some(longer) {
    longer.or_in_zone(browser_zone).read().recorded()
      == log.or_in_zone(browser_zone).read().recorded() + more
  }

  // Nothing that she wrote or chose is lost, even if it can't be read.
  claim if result is some(longer) {
    longer.text.starts_with(log.text)
      and longer.unit == log.unit
      and longer.order == log.order
      and longer.zone == (log.zone else new_zone)
  }

  before = log.or_in_zone(browser_zone).read()
  wanted = before.recorded() + more
  gap = if log.text.is_empty() or log.text.ends_with("\n") { "" } else { "\n" }
  rows = try write_rows(more)

  // A heading shields the rows from other columns or an open quote above, but is often just
  // clutter.
  for heading in ["", heading_for(try more.first())] {
    longer = RideLog { ..log, text: log.text + gap + heading + rows, zone: log.zone else new_zone }
    after = longer.or_in_zone(browser_zone).read()
    if after.recorded() == wanted and (not heading.is_empty() or after.skipped == before.skipped) {
      return longer
    }
  }

  none
}

fn heading_for(found: Recorded) -> Str {
  if found.activity is none { plain_heading } else { strava_heading }
}

// The first row's heading is left out.
fn write_rows(more: [Recorded]) -> Text? {
  var text = "", strava_rows = csv.Writer.for_programs(',', line_ending: :lf)
  for at, found in more {
    if at > 0 and heading_for(found) != heading_for(more[at - 1]) { text.add(heading_for(found)) }
    distance = try write_distance(found.ride.distance)
    if found.activity is some(activity) {
      strava_rows.write_row([activity.id, activity.start, distance])
      text.add(strava_rows.take_text())
    } else {
      text.add("{found.ride.date} {distance}\n")
    }
  }

  text
}

// The shortest way to write it exactly. Any distance that was read has one, in its own unit.
fn write_distance(distance: Distance) -> Text? {
  Measure.all.filter_map(measure => write_exactly(distance, measure)).min_by(text => text.size)
}

fn write_exactly(distance: Distance, measure: Measure) -> Text? {
  (whole, rest) = (distance / measure.ticks, distance % measure.ticks)
  millionths = (rest * 1_000_000).ceil_div(measure.ticks)
  if millionths * measure.ticks / 1_000_000 != rest { return none }

  var decimals = millionths.zero_pad(6)
  while decimals.ends_with("0") { decimals.truncate(decimals.size - 1) }

  point = if decimals.is_empty() { "" } else { "." }
  "{whole}{point}{decimals} {measure.symbol}"
}
