import ../rules/days { Ride }
import ./problem { Problem }

// Lines are numbered from 1.
pub data Skipped { key line: Int, problem: Problem }

// What was found in a log. A line that can't be read is reported, and never guessed at.
pub data Reading { rides: List<Ride> = [], skipped: List<Skipped> = [] }

pub fn Reading.skip(edit self, line: Int, problem: Problem) {
  @skipped.push(Skipped { line, problem })
}
