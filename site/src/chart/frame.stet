// How days and distances map to the pixels of a plot.
import page { Rect }
import ../rules/staircase { Staircase }
import ./motion { mix }

// The plot has room for `days` bars side by side, and its top edge is at the distance `top`.
pub data Frame { width: F64, height: F64, days: F64, top: F64 }

pub fn Frame.x(self, days: F64) -> F64 { days * @width / @days }

pub fn Frame.y(self, distance: F64) -> F64 { @height - distance * @height / @top }

pub fn Frame.square(self, side: F64) -> Rect {
  Rect { x: 0.0, y: @y(side), width: @x(side), height: @height - @y(side) }
}

// The part of one rank's column between two distances. Gaps between thin ones would only shimmer.
pub fn Frame.column(self, rank: Int, low: F64, high: F64) -> Rect {
  gap = ((@x(1.0) - 2.5) * 0.3).clamp(0.0, 2.0)
  Rect { x: @x(F64(rank)), y: @y(high), width: @x(1.0) - gap, height: @y(low) - @y(high) }
}

pub fn Frame.toward(self, other: Frame, amount: F64) -> Frame {
  Frame { ..self, days: mix(@days, other.days, amount), top: mix(@top, other.top, amount) }
}

// The height of the staircase at a rank, which is 0 beyond its last day.
pub fn length_at(stairs: Staircase, rank: Int) -> F64 {
  stairs.unit.measure(stairs.days.get(rank)?.distance else 0)
}

// There's room for every day, at its full height.
pub fn whole_frame(width: F64, height: F64, stairs: Staircase) -> Frame {
  longest = length_at(stairs, 0)
  Frame { width, height, days: F64(max(stairs.days.size, 1)), top: max(longest, 1.0) * 1.08 }
}

// A day is as wide as a mile is tall, so that the square looks like one. There's room for a square
// whose side is `reach`, and the longest few days may run off the top so as not to dwarf it.
pub fn square_frame(width: F64, height: F64, stairs: Staircase, reach: Int) -> Frame {
  side = stairs.side()
  long_day = length_at(stairs, side / 12)
  room = 1.15 * F64(max(reach, side + 1))
  top = max(max(room, 1.6 * F64(side)), min(1.05 * long_day, 4.0 * F64(side)))
  scale = min(height / top, width / room)
  Frame { width, height, days: width / scale, top: height / scale }
}

// Round numbers up to `limit`, about `spacing` pixels or more apart on an axis of this length.
pub fn ticks(limit: F64, length: F64, spacing: F64) -> List<Int> {
  step = round_step(limit * spacing / length)
  List.filled_by((limit / F64(step)).floor().to_int_clamped(0, 100), i => (i + 1) * step)
}

// The first of 1, 2, 5, 10, 20, 50 and so on that's at least this large.
pub fn round_step(least: F64) -> Int {
  var power = 1
  loop {
    for digit in [1, 2, 5] {
      if F64(digit * power) >= least { return digit * power }
    }

    power *= 10
  }
}
