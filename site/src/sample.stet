// The log that's shown until the rider brings her own. It's made up, and the same every time.
import random { Rng }
import time { Date }
import ./reading/log { RideLog }

const first_year = 2017

// Her usual summer Saturday in each year, in miles. She had a bad knee in 2021.
const usual_miles: List<F64> = [24.0, 36.0, 47.0, 56.0, 34.0, 58.0, 63.0, 66.0, 67.0, 69.0]

pub const sample_log = RideLog { text: sample_text() }

fn sample_text() -> Text {
  var rng = random.new(4), text = ""
  var date = Date { year: first_year, month: 3, day: 4 }
  while usual_miles.get(date.year - first_year) is some(usual) {
    for miles in rides_on(date, usual, edit rng) { text.add("{date} {miles.to_fixed(1)}\n") }
    date = Date.from_day_number(date.day_number() + 1)
  }

  text
}

fn rides_on(date: Date, usual: F64, edit rng: Rng) -> List<F64> {
  summer = 1.0 - (F64(date.day_of_year()) - 190.0).abs() / 190.0
  if date.weekday() >= 6 and rng.chance(0.1 + 0.35 * summer) {
    [usual * (0.6 + 0.6 * summer) * (0.24 * rng.normal()).exp()]
  } else if rng.chance(0.04 * summer) {
    // She rides to work, and takes the long way home.
    [7.4, 7.4 + 14.0 * rng.float()]
  } else {
    []
  }
}
