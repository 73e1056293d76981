// Replays the log from its first day to its last.
import time { Date }
import ../chart/span { span_of }
import ./march
import ./plan
import ./rider

const seconds_a_year = 1.6

pub var is_playing = false

// How many days into the log the replay is. It's none while the page shows the present.
var elapsed: F64? = none

pub live span = span_of(rider.calendar)
pub live last_day = @span.days() - 1
pub live day = @elapsed?.floor().to_int_clamped(0, @last_day)
pub live date = @day.map(number => Date.from_day_number(@span.first.day_number() + number))

pub fn play() {
  @elapsed = @elapsed else 0.0
  @is_playing = true
  march.go_to(:square)
}

pub fn pause() { @is_playing = false }

pub fn stop() { seek(@last_day) }

pub fn seek(number: Int) {
  pause()
  @elapsed = if number < @last_day { F64(number) } else { none }
}

task advance {
  run while @is_playing

  var before = await Window.next_frame()
  loop {
    now = await Window.next_frame()

    // A hidden tab gets no frames, and shouldn't skip ahead when it comes back.
    pass_time(min(now - before, 250.0) / 1000.0)
    before = now
  }
}

fn pass_time(seconds: F64) {
  days = F64(@span.days())
  whole_replay = (days / 365.0 * seconds_a_year).clamp(6.0, 24.0)
  next = (@elapsed else return) + days * seconds / whole_replay
  if next < days { @elapsed = next } else { stop() }
}

// The past has no place for a new target or an imagined ride, so those bring back the present.
task return_to_present {
  restart on plan.target, plan.rides

  stop()
}
