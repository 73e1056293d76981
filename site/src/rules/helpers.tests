import time { Date }
import ./days { Day, Ride }
import ./distance { Distance, Unit }

pub fn date(text: Str) -> Date { Date.parse(text) else panic("that isn't a date") }

// The distance in miles, to the nearest thousandth.
pub fn miles(count: F64) -> Distance {
  thousandths = (count * 1000.0).round().to_int() else panic("that isn't a number")
  thousandths * (Unit.miles.ticks / 1000)
}

pub fn ride(when: Str, length: F64) -> Ride { Ride { date: date(when), distance: miles(length) } }

// Days of these lengths in miles, one after another from 1 January 2024.
pub fn days_of(lengths: [F64]) -> List<Day> {
  first = date("2024-01-01").day_number()
  List.filled_by(lengths.size, i => Day {
    date: Date.from_day_number(first + i),
    distance: miles(lengths[i]),
  })
}
