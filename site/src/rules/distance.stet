// Distances are whole numbers of ticks, so that adding rides and changing units are both exact.
// A tick is 64 nanometers, which divides a millionth of a mile and a millionth of a kilometer.
import json { Json }
import ./numeral { numeral, six_decimals_are_enough }

pub type Distance = Int where it >= 0

pub table Unit | symbol: Str | singular: Str | plural: Str  | ticks: Int {
  miles        | "mi"        | "mile"        | "miles"      | 25_146_000_000
  kilometers   | "km"        | "kilometer"   | "kilometers" | 15_625_000_000
}

pub Unit is Json

// A race across a continent fits, even if it's recorded as one ride.
pub const longest_ride = 5000 * Unit.miles.ticks

// How many whole miles or kilometers a distance covers.
pub fn Unit.whole(self, distance: Distance) -> Int {
  claim result >= 0
  claim result * @ticks <= distance < (result + 1) * @ticks

  distance / @ticks
}

// The figure that's shown for a distance. It's rounded down, so 62.999 never looks like 63.
fn Unit.hundredths(self, distance: Distance) -> Int {
  claim result * @ticks <= distance * 100 < (result + 1) * @ticks

  distance / (@ticks / 100)
}

// Writes a distance such as "62.9 mi".
pub fn Unit.show(self, distance: Distance) -> Text { "{@figure(distance)} {@symbol}" }

pub fn Unit.figure(self, distance: Distance) -> Text {
  // The text itself is the distance to a hundredth, and is never more than was ridden.
  claim if 0 < distance * 100 < @ticks {
    result == "under 0.01"
  } else {
    is_in_hundredths(result, distance * 100 / @ticks)
  }

  hundredths = @hundredths(distance)
  if hundredths == 0 and distance > 0 { "under 0.01" } else { write_hundredths(hundredths) }
}

spec fn is_in_hundredths(figure: [u8], hundredths: Int) -> Bool {
  shown = numeral(figure, '.')
  shown.is_valid() and shown.decimals.size <= 2 and shown.millionths() == hundredths * 10_000
}

fn write_hundredths(hundredths: Int) -> Text {
  proved require hundredths >= 0
  claim is_in_hundredths(result, hundredths)

  fraction = hundredths % 100
  decimals = if fraction % 10 == 0 { "{fraction / 10}" } else { fraction.zero_pad(2) }
  whole = (hundredths / 100).with_commas()
  figure = if fraction == 0 { whole } else { "{whole}.{decimals}" }

  spec shown = numeral(figure, '.')
  proof decimal_without_commas(hundredths / 100)
  prove identical(shown.whole, signed_decimal(hundredths / 100))
  prove value_of_digits(shown.whole, 10) == hundredths / 100
  prove shown.is_valid() and shown.decimals.size <= 2
  proof six_decimals_are_enough(shown)
  prove value_of_digits((shown.decimals + "000000")[..6], 10) == fraction * 10_000
  figure
}

// Writes a whole number of this unit, such as "63 miles".
pub fn Unit.spell(self, count: Int) -> Text { count.with_noun(@singular, @plural) }

// This is only for drawing. No rule depends on a float.
pub fn Unit.measure(self, distance: Distance) -> F64 { F64(distance) / F64(@ticks) }
