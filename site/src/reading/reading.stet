import ../rules/days { Ride }
import ../rules/recorded { Activity, Recorded }
import ./problem { Problem }

// Lines are numbered from 1.
pub data Skipped { key line: Int, problem: Problem }

fn Skipped.moved_down(self, lines: Int) -> Skipped {
  problem: Problem = match @problem {
    :unknown_heading(line) => :unknown_heading(line + lines)
    else => @problem
  }

  Skipped { line: @line + lines, problem }
}

// What was found in a log. A line that can't be read is reported, and never guessed at.
// `activities` has those of the rides that are Strava's, by their positions in `rides`.
// `indoor` has the positions of those that were ridden indoors.
// `other_sports` counts the runs, swims and so on that an export has among its rides.
// `zero_lines` counts those whose distance is 0, once the whole log has been read.
pub data Reading {
  rides: List<Ride> = [],
  activities: Map<Int, Activity> = Map(),
  indoor: Set<Int> = Set(),
  skipped: List<Skipped> = [],
  other_sports: Int = 0,
  zero_lines: Int = 0,
  has_strava_rows: Bool = false,
}

pub fn Reading.recorded(self) -> List<Recorded> {
  claim result.map(found => found.ride) == @rides

  List.filled_by(@rides.size, at => Recorded {
    ride: @rides[at],
    activity: @activities.get(at),
    is_indoor: @indoor.has(at),
  })
}

pub fn Reading.keep(edit self, found: Recorded) {
  if found.activity is some(activity) { @activities[@rides.size] = activity }
  if found.is_indoor { @indoor.add(@rides.size) }
  @rides.push(found.ride)
}

pub fn Reading.skip(edit self, line: Int, problem: Problem) {
  @skipped.push(Skipped { line, problem })
}

// Adds what was found further down the log, below this many lines. Its rest days are only counted.
pub fn Reading.add(edit self, more: Reading, lines_above: Int) {
  for found in more.recorded() {
    if found.ride.distance > 0 { @keep(found) } else { @zero_lines += 1 }
  }

  for skipped in more.skipped { @skipped.push(skipped.moved_down(lines_above)) }
  @other_sports += more.other_sports
  if more.has_strava_rows { @has_strava_rows = true }
}
