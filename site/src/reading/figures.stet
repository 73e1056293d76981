// Reads a distance digit by digit, since a float could round it up.
import ../rules/distance { Distance, Unit, longest_ride }
import ../rules/numeral {
  Numeral, digits_join, numeral, scaling_rounds_down, six_decimals_are_enough,
}
import ./problem { Problem }
import ./words { words_in }

// The units that a log may be written in, which needn't be the one that the square is counted in.
pub table Measure | symbol: Str | ticks: Int {
  miles           | "mi"        | Unit.miles.ticks
  kilometers      | "km"        | Unit.kilometers.ticks
  meters          | "meters"    | Unit.kilometers.ticks / 1000
}

// Every claim about a distance counts in these, so a wrong size would leave them all true.
claim Measure.miles.ticks * 1000 == Measure.meters.ticks * 1_609_344
claim Measure.kilometers.ticks == Measure.meters.ticks * 1000

claim every unit: Unit {
  measure_of(unit).ticks == unit.ticks and unit.ticks % 1_000_000 == 0
}

const in_number = ascii_set("0123456789.,")

pub table measure_of(unit: Unit) -> Measure {
  :miles      => :miles
  :kilometers => :kilometers
}

// A bare "m" is left out, since riders use it for both miles and meters.
pub fn named_measure(word: Str) -> Measure? {
  match word.lower_ascii() {
    "mi" | "mile" | "miles" => :miles
    "k" | "km" | "kms" | "kilometer" | "kilometers" | "kilometre" | "kilometres" => :kilometers
    "meter" | "meters" | "metre" | "metres" => :meters
    else => none
  }
}

// The unit that has this cell to itself, as in "km" or "(km)". A bare "m" is given too, so that it
// can be refused.
pub fn lone_unit(cell: Str) -> Text? {
  [word] = words_in(cell) else return none
  if word == "m" or named_measure(word) is not none { word } else { none }
}

spec fn is_figure(text: [u8]) -> Bool {
  every c in text { c is '0'..='9' | '.' | ',' }
}

// The digits, points and commas that the text starts with.
spec fn figure_in(text: [u8]) -> [u8] {
  trimmed = text.trim()
  trimmed[..trimmed.skip(0, ascii_set("0123456789.,"))]
}

// A comma is the decimal mark unless there's a point.
spec fn number_in(figure: [u8]) -> Numeral {
  numeral(figure, if figure.has('.') { '.' } else { ',' })
}

// A comma has to be the only one. Beside a point it has to group thousands, and without one it
// mustn't look as if it might.
spec fn is_clear(figure: [u8]) -> Bool {
  (_, some(after)) = figure.cut(',') else return true
  not after.has(',') and if figure.has('.') { after.find('.') == 3 } else { after.size != 3 }
}

// Reads text such as "42.5", "42,5 km" or "60mi to the coast". `usual` is for a bare number, and is
// none under a heading whose unit isn't known.
pub fn read_distance(text: Str, usual: Measure?) -> Distance fails Problem {
  spec written = number_in(figure_in(text))
  spec unit = measure_after(text, usual)
  spec ticks = written.millionths() * (unit?.ticks else 0) / 1_000_000
  claim if succeeds { result == ticks }
  claim succeeds
    == (written.is_valid()
      and is_clear(figure_in(text))
      and unit is not none
      and ticks <= 5000 * Unit.miles.ticks)

  trimmed = text.trim()
  figure = trimmed[..trimmed.skip(0, in_number)]
  prove identical(figure.bytes, figure_in(text))
  (whole, millionths) = read_number(with_point(figure)) else fail Problem.no_distance

  // Without this step the proof takes far longer to find.
  prove whole * 1_000_000 + millionths == written.millionths()
  measure = measure_after(text, usual)
    else fail if usual is none { Problem.heading_unit } else { Problem.unknown_unit }
  in_ticks(whole, millionths, measure) else fail Problem.too_long
}

// Returns none if that's too long for a ride.
fn in_ticks(whole: Int, millionths: Int, measure: Measure) -> Distance? {
  proved require whole >= 0 and 0 <= millionths < 1_000_000
  spec ticks = (whole * 1_000_000 + millionths) * measure.ticks / 1_000_000
  claim if result is some(distance) {
    distance == ticks <= longest_ride
  } else {
    ticks > longest_ride
  }

  // This is tested before multiplying too, so that the product can't overflow.
  if whole > longest_ride / measure.ticks { return none }
  distance = whole * measure.ticks + millionths * measure.ticks / 1_000_000
  if distance > longest_ride { none } else { distance }
}

// What's read is never more than what's written, however many digits that has.
pub proof fn never_rounded_up(text: Str, usual: Measure?) {
  spec written = number_in(figure_in(text))
  claim if read_distance(text, usual) returns distance {
    measure_after(text, usual) is some(measure)
      and distance * written.denominator() <= written.numerator() * measure.ticks
  }

  if measure_after(text, usual) is some(measure) { scaling_rounds_down(written, measure.ticks) }
}

// The unit that follows the figure. It's none if some other word does.
fn measure_after(text: Str, usual: Measure?) -> Measure? {
  trimmed = text.trim()
  (word, _) = trimmed[trimmed.skip(0, in_number)..].trim().cut(' ')
  if word.is_empty() { usual } else { named_measure(word) }
}

// Respells "42,5" as "42.5", and "1,200.5" as "1200.5".
fn with_point(number: Str) -> Text {
  proved require is_figure(number)
  claim if succeeds { is_figure(result) }
  claim if is_clear(number) and number_in(number).is_valid() {
    succeeds and not result.has(',') and identical(numeral(result, '.'), number_in(number))
  } else {
    fails or result.has(',') or not numeral(result, '.').is_valid()
  }

  (before, some(after)) = number.cut(',') else return number
  if after.find('.') == 3 {
    prove if not before.has('.') {
      identical(number.bytes.cut('.').0, before.bytes + "," + after.bytes[..3])
        and identical((before.bytes + after.bytes).cut('.').0, before.bytes + after.bytes[..3])
    }

    return before + after
  }

  if after.size == 3 { fail Problem.unclear_comma }
  "{before}.{after}"
}

// Returns the whole part and the millionths. Any further digits are dropped.
fn read_number(number: Str) -> (Int, Int)? {
  proved require is_figure(number)
  spec written = numeral(number, '.')
  claim match result {
    some((whole, millionths)) => written.is_valid()
      and not number.has(',')
      and 0 <= millionths < 1_000_000
      and whole * 1_000_000 + millionths == written.millionths()
    none => not written.is_valid() or number.has(',') or written.millionths() > Int.max_value()
  }

  (whole, after) = number.cut('.')
  decimals = after else ""
  if decimals.has('.') or decimals.has(',') or whole.size + decimals.size == 0 { return none }
  proof six_decimals_are_enough(written)
  proof if written.is_valid() { digits_join("0", written.whole) }
  (try "0{whole}".to_int(), try "{decimals}000000".first_bytes(6).to_int())
}
