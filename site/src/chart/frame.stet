// How days and distances map to the pixels of a plot.
import ../rules/staircase { Staircase }
import ./motion { mix }

// The plot has room for `days` bars side by side, and its top edge is at the distance `top`.
pub data Frame { width: F64, height: F64, days: F64, top: F64 }

pub fn Frame.x(self, days: F64) -> F64 { days * @width / @days }

pub fn Frame.y(self, distance: F64) -> F64 { @height - distance * @height / @top }

pub fn Frame.toward(self, other: Frame, amount: F64) -> Frame {
  Frame { ..self, days: mix(@days, other.days, amount), top: mix(@top, other.top, amount) }
}

// There's room for every day, at its full height.
pub fn whole_frame(width: F64, height: F64, stairs: Staircase) -> Frame {
  longest = stairs.unit.measure(stairs.days.first()?.distance else 0)
  Frame { width, height, days: F64(max(stairs.days.size, 1)), top: max(longest, 1.0) * 1.08 }
}

// A day is as wide as a mile is tall, so that the square looks like one. There's room for a square
// whose side is `reach`, and the longest few days may run off the top so as not to dwarf it.
pub fn square_frame(width: F64, height: F64, stairs: Staircase, reach: Int) -> Frame {
  side = stairs.side()
  long_day = stairs.unit.measure(stairs.days.get(side / 12)?.distance else 0)
  room = 1.15 * F64(max(reach, side + 1))
  top = max(max(room, 1.6 * F64(side)), min(1.05 * long_day, 20.0 * F64(side)))
  scale = min(height / top, width / room)
  Frame { width, height, days: width / scale, top: height / scale }
}

// Round numbers up to `limit`, about `spacing` pixels or more apart on an axis of this length.
pub fn ticks(limit: F64, length: F64, spacing: F64) -> List<Int> {
  step = round_step(limit * spacing / length)
  List.filled_by((limit / F64(step)).floor().to_int_clamped(0, 100), i => (i + 1) * step)
}

// The first of 1, 2, 5, 10, 20, 50 and so on that's at least this large.
pub fn round_step(least: F64) -> Int {
  var power = 1
  loop {
    for digit in [1, 2, 5] {
      if F64(digit * power) >= least { return digit * power }
    }

    power *= 10
  }
}
