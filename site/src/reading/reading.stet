import ../rules/days { Ride }
import ../rules/recorded { Recorded }
import ./problem { Problem }

// Lines are numbered from 1.
pub data Skipped { key line: Int, problem: Problem }

fn Skipped.moved_down(self, lines: Int) -> Skipped {
  problem: Problem = match @problem {
    :unknown_heading(line) => :unknown_heading(line + lines)
    else => @problem
  }

  Skipped { line: @line + lines, problem }
}

// What was found in a log. A line that can't be read is reported, and never guessed at.
// `other_sports` counts the runs, swims and so on that an export has among its rides.
// `zero_lines` counts the rest days, once they've been dropped.
pub data Reading {
  recorded: List<Recorded> = [],
  skipped: List<Skipped> = [],
  other_sports: Int = 0,
  zero_lines: Int = 0,
  has_strava_rows: Bool = false,
}

// Just the date and the distance of each.
pub fn Reading.rides(self) -> List<Ride> {
  claim result == @recorded.map(found => found.ride)

  @recorded.map(found => found.ride)
}

pub fn Reading.skip(edit self, line: Int, problem: Problem) {
  @skipped.push(Skipped { line, problem })
}

// Adds what was found further down the log, below this many lines.
pub fn Reading.append(edit self, take more: Reading, lines_above: Int) {
  for skipped in more.skipped { @skipped.push(skipped.moved_down(lines_above)) }
  @other_sports += more.other_sports
  if more.has_strava_rows { @has_strava_rows = true }
  @recorded.append(take more.recorded)
}

// A line whose distance is 0 isn't a ride, so it's only counted.
pub fn Reading.drop_rest_days(edit self) {
  count = @recorded.size
  @recorded.retain(found => found.ride.distance > 0)
  @zero_lines += count - @recorded.size
}
