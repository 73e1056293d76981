// What a written number means. The claims about reading and showing a distance both rest on this.

// The digits on each side of the decimal mark.
pub spec data Numeral { whole: [u8], decimals: [u8] }

pub spec fn are_digits(text: [u8]) -> Bool {
  every c in text { '0' <= c <= '9' }
}

// Any comma before the mark only groups the thousands.
pub spec fn numeral(figure: [u8], mark: u8) -> Numeral {
  (before, after) = figure.cut(mark)
  Numeral { whole: before.filter(c => c != ','), decimals: after else [] }
}

pub spec fn Numeral.is_valid(self) -> Bool {
  are_digits(@whole) and are_digits(@decimals) and @whole.size + @decimals.size > 0
}

// Its exact value is the numerator over the denominator, so 42.50 is 4250 over 100.
pub spec fn Numeral.numerator(self) -> Int { value_of_digits(@whole + @decimals, 10) }
pub spec fn Numeral.denominator(self) -> Int { 10.power(@decimals.size) }

// Its value in millionths, rounded down.
pub spec fn Numeral.millionths(self) -> Int { @numerator() * 1_000_000 / @denominator() }

// Rounding down to millionths is the same as keeping the first six decimals.
pub proof fn six_decimals_are_enough(number: Numeral) {
  require are_digits(number.decimals)
  claim number.millionths()
    == value_of_digits(number.whole, 10) * 1_000_000
      + value_of_digits((number.decimals + "000000")[..6], 10)
  claim value_of_digits((number.decimals + "000000")[..6], 10) < 1_000_000

  // The digits that are dropped are worth less than one millionth.
  padded = number.decimals + "000000"
  (kept, dropped) = (padded[..6], padded[6..])
  digits_join(number.whole + number.decimals, "000000")
  digits_join(number.whole + kept, dropped)
  digits_join(number.whole, kept)
  prove number.numerator() * 1_000_000
    == value_of_digits(number.whole + kept, 10) * number.denominator()
      + value_of_digits(dropped, 10)
}

pub proof fn scaling_rounds_down(number: Numeral, scale: Int) {
  require scale > 0
  claim number.millionths() * scale / 1_000_000 * number.denominator() <= number.numerator() * scale

  mul_monotonic(number.millionths() * number.denominator(), number.numerator() * 1_000_000, scale)
}

pub proof fn digits_join(high: [u8], low: [u8]) {
  require are_digits(low)
  claim value_of_digits(high + low, 10)
    == value_of_digits(high, 10) * 10.power(low.size) + value_of_digits(low, 10)
  claim value_of_digits(low, 10) < 10.power(low.size)

  if not low.is_empty() { digits_join(high, low[..low.size - 1]) }
}
