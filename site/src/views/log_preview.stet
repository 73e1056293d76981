// Says how a log was understood, so that a wrong unit or a lost line is seen before it's used.
import ../reading/log { with_plain_endings }
import ../reading/reading { Reading }
import ../rules/days { add_up }
import ../rules/distance { Unit }
import ./words { count_days, show_date }

const most_listed = 50

pub view LogPreview(text: Str, reading: Reading, unit: Unit) {
  live days = add_up(reading.rides())
  live lines = with_plain_endings(text).lines().map(line => Text(line.first_bytes(60)))

  <p id="found" role="status">
    if @days.max_by(day => day.distance) is some(longest) {
      "Found {reading.recorded.size.with_noun("ride", "rides")} on {count_days(@days.size)}. "
      "The longest day is {unit.show(longest.distance)}, on {show_date(longest.date)}."
    } else {
      "No rides were found."
    }
    if reading.other_sports > 0 {
      " Left out {reading.other_sports.with_noun("activity", "activities")} from other sports."
    }
    if reading.zero_lines > 0 {
      " Left out {reading.zero_lines.with_noun("line", "lines")} of no distance."
    }
  </p>
  if not reading.skipped.is_empty() {
    <div class="skipped" id="skipped">
      <strong>
        "{reading.skipped.size.with_noun("line", "lines")} couldn’t be read, and won’t count"
      </strong>
      <ul>
        for skipped in reading.skipped[..min(most_listed, reading.skipped.size)] {
          <li>
            "Line {skipped.line}: "
            <code>{@lines.get(skipped.line - 1) else ""}</code>
            " {skipped.problem.advice()}"
          </li>
        }
        if reading.skipped.size > most_listed {
          <li>"And {reading.skipped.size - most_listed} more."</li>
        }
      </ul>
    </div>
  }
}
