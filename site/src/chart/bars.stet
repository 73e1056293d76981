// Where each day's bar stands.
import page { Rect }
import ../rules/days { Day, Ride, add_up }
import ../rules/staircase { Staircase }
import ./frame { Frame, length_at }
import ./motion { ease, mix }
import ./span { Span }

pub data Bar { day: Day, box: Rect }

pub fn ranked_bars(stairs: Staircase, frame: Frame) -> List<Bar> {
  List.filled_by(stairs.days.size, rank => Bar {
    day: stairs.days[rank],
    box: frame.column(rank, 0.0, length_at(stairs, rank)),
  })
}

// What the staircase lacks of a target's square. There's one box for each day that's needed.
pub fn gaps(stairs: Staircase, target: Size, frame: Frame) -> List<Rect> {
  first = stairs.days_reaching(target)
  List.filled_by(
    stairs.days_needed(target),
    i => frame.column(first + i, length_at(stairs, first + i), F64(target)),
  )
}

// The bars on their way from their dates, at 0, to their ranks, at 1. The longest sets off first.
pub fn marching_bars(stairs: Staircase, frame: Frame, span: Span, progress: F64) -> List<Bar> {
  // Close in on the square, most of a long log is off the right edge, and needn't be drawn.
  var bars = ranked_bars(stairs, frame).filter(bar => bar.box.x < frame.width)
  day_width = max(frame.width / F64(span.days()) * 0.9, 1.25)
  for rank, edit bar in bars {
    amount = ease(2.0 * progress - F64(rank) / F64(stairs.days.size))
    start = min(span.along(bar.day.date) * frame.width, frame.width - day_width)
    bar.box.x = mix(start, bar.box.x, amount)
    bar.box.width = mix(day_width, bar.box.width, amount)
  }

  bars
}

// The tops of the bars that are owed to these rides.
pub fn caps(bars: [Bar], rides: [Ride]) -> List<Rect> {
  added = Map.of(add_up(rides), day => (day.date, day.distance))
  bars.filter_map(bar => {
    share = F64(try added.get(bar.day.date)) / F64(max(bar.day.distance, 1))
    Rect { ..bar.box, height: bar.box.height * share }
  })
}

// Finds the bar at a pointer. A thin one only has to be within a few pixels.
pub fn bar_at(bars: [Bar], x: F64) -> Int? {
  misses = bars.map(bar => max(bar.box.x - x, x - bar.box.x - bar.box.width))
  least = try misses.min()
  if least <= 6.0 { misses.find(least) } else { none }
}

// Finds the bar that has this many to its left.
pub fn bar_from_left(bars: [Bar], place: Int) -> Int? {
  ranks = List.filled_by(bars.size, rank => rank).sorted_by(rank => bars[rank].box.x)
  try ranks.get(place)
}

// Thousands of boxes move smoothly as one path, which they wouldn't as elements of their own.
pub fn outline(boxes: [Rect]) -> Text {
  var path = ""
  for box in boxes {
    (x, y, width, height) = (short(box.x), short(box.y), short(box.width), short(box.height))
    path.add("M{x} {y}h{width}v{height}H{x}z")
  }

  path
}

fn short(pixels: F64) -> F64 { (pixels * 100.0).round() / 100.0 }
