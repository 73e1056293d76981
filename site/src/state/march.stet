// The chart's way from the calendar to the square.

pub table Stop  | label: Str {
  by_date       | "By date"
  longest_first | "Longest first"
  square        | "The square"
}

const seconds_between_stops = 2.0

// Where the chart is heading, and where it has got to. The stops are at 0, 1 and 2.
pub var stop = Stop.by_date
pub var progress = 0.0

pub live is_at_square = @progress == 2.0

pub fn from_the_start() {
  @stop = :by_date
  @progress = 0.0
  visit([:longest_first, :square], pause: 600ms)
}

pub fn go_to(chosen: Stop) { visit([chosen]) }

action visit(stops: List<Stop>, pause: Duration = 0s) {
  restart if running

  for next in stops {
    if not prefers_stillness() and pause > 0s { await sleep(pause) }
    @stop = next
    await move_to(F64(Int(next)))
  }
}

fn move_to(goal: F64) {
  if prefers_stillness() { @progress = goal }
  if @progress == goal { return }

  var before = await Window.next_frame()
  while @progress != goal {
    now = await Window.next_frame()
    stride = (now - before) / 1000.0 / seconds_between_stops
    @progress = goal.clamp(@progress - stride, @progress + stride)
    before = now
  }
}

fn prefers_stillness() -> Bool { Window.matches_media("(prefers-reduced-motion: reduce)") }
