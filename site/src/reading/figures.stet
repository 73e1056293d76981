// Reads a distance digit by digit, since a float could round it up.
import ../rules/distance { Distance, Unit }
import ./problem { Problem }

// The units that a log may be written in, which needn't be the one that the square is counted in.
pub table Measure | ticks: Int {
  miles           | Unit.miles.ticks
  kilometers      | Unit.kilometers.ticks
  meters          | Unit.kilometers.ticks / 1000
}

// A race across a continent fits, even if it's recorded as one ride.
const longest_ride = 5000 * Unit.miles.ticks

const in_number = ascii_set("0123456789.,")

pub table measure_of(unit: Unit) -> Measure {
  :miles      => :miles
  :kilometers => :kilometers
}

// A bare "m" is left out, since riders use it for both miles and meters.
pub fn named_measure(word: Str) -> Measure? {
  match word.lower_ascii() {
    "mi" | "mile" | "miles" => :miles
    "k" | "km" | "kms" | "kilometers" | "kilometres" => :kilometers
    "meters" | "metres" => :meters
    else => none
  }
}

// Reads text such as "42.5", "42,5 km" or "60mi to the coast". `usual` is for a bare number.
pub fn read_distance(text: Str, usual: Measure) -> Distance fails Problem {
  trimmed = text.trim()
  end = trimmed.skip(0, in_number)
  number = with_point(trimmed[..end])
  (whole, millionths) = read_number(number) else fail Problem.no_distance

  (word, _) = trimmed[end..].trim().cut(' ')
  measure = if word.is_empty() { usual } else { named_measure(word) else fail Problem.unknown_unit }

  // This is tested before multiplying too, so that the product can't overflow.
  if whole > longest_ride / measure.ticks { fail Problem.too_long }
  distance = whole * measure.ticks + millionths * measure.ticks / 1_000_000
  if distance > longest_ride { fail Problem.too_long }
  distance
}

// Respells "42,5" as "42.5", and "1,200.5" as "1200.5".
fn with_point(number: Str) -> Text {
  (before, some(after)) = number.cut(',') else return number
  if after.find('.') == 3 { return before + after }
  if after.size == 3 { fail Problem.unclear_comma }
  "{before}.{after}"
}

// Returns the whole part and the millionths. Any further digits are dropped.
fn read_number(number: Str) -> (Int, Int)? {
  (whole, after) = number.cut('.')
  decimals = after else ""
  if decimals.has('.') or decimals.has(',') or whole.size + decimals.size == 0 { return none }
  (try "0{whole}".to_int(), try "{decimals}000000".first_bytes(6).to_int())
}
