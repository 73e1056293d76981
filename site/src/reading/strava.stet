// Strava's export gives the time in UTC at which each ride began, so its date may not be the
// rider's.
import time { Date }
import zone { Zone }
import ./dates { DateOrder, before_time, read_date_alone }
import ./problem { Problem }

const clock_patterns: List<Text> = ["%I:%M:%S %p", "%H:%M:%S%.f", "%I:%M %p", "%H:%M"]
const offset_patterns: List<Text> = ["", " %z", " %Z"]

// Returns the rider's own date, and the start as an Activity keeps it. `home` is none if the log
// has no zone that can be used.
pub fn read_strava_start(text: Str, order: DateOrder, home: read Zone?) -> (Date, Text)
    fails Problem {
  (written, rest) = read_date_alone(text, order) else fail Problem.no_date
  clock = rest[rest.skip(0, before_time)..]
  if clock.is_empty() { return (written, "{written}") }

  began = written.start_of_day() + (since_midnight(clock) else fail Problem.unclear_time)
  date = date_on_clocks(home else fail Problem.no_zone, began) else fail Problem.no_date
  (date, "{written} {clock.replace("\n", " ")}")
}

// This counts from midnight in UTC, even if the time has an offset of its own.
fn since_midnight(clock: Str) -> Duration? {
  plain = clock.replace(".m.", "m")
  for offset in offset_patterns {
    for pattern in clock_patterns {
      parsed = zone.parse(pattern + offset, plain) else continue

      // A pattern with no date gives a time on the first day of 1970.
      wall = parsed.local_time()
      return Duration.from_ms(wall.date.at(wall.time).ms()) - 1s * (parsed.offset else 0)
    }
  }

  none
}

// Returns none if that's outside the years 0 to 9999.
fn date_on_clocks(home: Zone, began: Moment) -> Date? {
  spec shown_ms = began.ms() + home.offset_at(began).seconds * 1000
  claim match result {
    some(date) => 0 <= shown_ms - date.day_number() * 86_400_000 < 86_400_000
    none => not (time.min_millis <= shown_ms <= time.max_millis)
  }

  shown = began + 1s * home.offset_at(began).seconds
  if time.min_millis <= shown.ms() <= time.max_millis { time.date(shown) } else { none }
}
