// The stretch of the calendar that a log covers.
import time { Date }
import ../rules/days { Day }
import ./frame { round_step }

pub data Span { first: Date, last: Date }

// The days have to be in calendar order. If there are none, any date will do.
pub fn span_of(days: [Day]) -> Span {
  first = days.first()?.date else Date.from_day_number(0)
  Span { first, last: days.last()?.date else first }
}

pub fn Span.days(self) -> Int { @last.day_number() - @first.day_number() + 1 }

// How far along the span a date begins, from 0 to 1.
pub fn Span.along(self, date: Date) -> F64 {
  F64(date.day_number() - @first.day_number()) / F64(@days())
}

// The New Year's Days that there's room to label in this many pixels.
pub fn Span.new_years(self, width: F64) -> List<Date> {
  step = round_step(F64(@days()) / 365.0 * 40.0 / width)
  var found = List<Date>()
  for year in @first.year..=@last.year {
    date = Date { year, month: 1, day: 1 }
    if year % step == 0 and date >= @first { found.push(date) }
  }

  found
}
