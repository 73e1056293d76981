// Distances are whole numbers of ticks, so that adding rides and changing units are both exact.
// A tick is 64 nanometers, which divides a millionth of a mile and a millionth of a kilometer.
import json { Json }

pub type Distance = Int where it >= 0

pub table Unit | symbol: Str | singular: Str | plural: Str  | ticks: Int {
  miles        | "mi"        | "mile"        | "miles"      | 25_146_000_000
  kilometers   | "km"        | "kilometer"   | "kilometers" | 15_625_000_000
}

pub Unit is Json

// How many whole miles or kilometers a distance covers.
pub fn Unit.whole(self, distance: Distance) -> Int {
  claim result >= 0
  claim result * @ticks <= distance < (result + 1) * @ticks

  distance / @ticks
}

// The figure that's shown for a distance. It's rounded down, so 62.999 never looks like 63.
fn Unit.hundredths(self, distance: Distance) -> Int {
  claim result * @ticks <= distance * 100 < (result + 1) * @ticks

  distance / (@ticks / 100)
}

// Writes a distance such as "62.9 mi".
pub fn Unit.show(self, distance: Distance) -> Text { "{@figure(distance)} {@symbol}" }

pub fn Unit.figure(self, distance: Distance) -> Text {
  hundredths = @hundredths(distance)
  if hundredths == 0 and distance > 0 { return "under 0.01" }

  fraction = hundredths % 100
  decimals = if fraction == 0 {
    ""
  } else if fraction % 10 == 0 {
    ".{fraction / 10}"
  } else {
    ".{fraction.zero_pad(2)}"
  }

  "{(hundredths / 100).with_commas()}{decimals}"
}

// Writes a whole number of this unit, such as "63 miles".
pub fn Unit.spell(self, count: Int) -> Text { count.with_noun(@singular, @plural) }

// This is only for drawing. No rule depends on a float.
pub fn Unit.measure(self, distance: Distance) -> F64 { F64(distance) / F64(@ticks) }
