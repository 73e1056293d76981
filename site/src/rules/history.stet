// How the square grew. Each function here takes the days in calendar order.
import fields { Fields }
import time { Date }
import ./days { Day }
import ./distance { Distance, Unit }
import ./staircase { qualifying, supports }

// The square first had this side on this date, after this much riding since the step before.
pub data Step { side: Int, date: Date, days: Int, distance: Distance }

// `side` is the square's at the end of the year, and `gain` is how much of it the year added.
pub data Season { key year: Int, days: Int, distance: Distance, side: Int, gain: Int }
pub Season is Fields

spec fn is_largest(days: [Day], side: Int, unit: Unit) -> Bool {
  supports(days, side, unit) and every larger: Int {
    if larger > side { not supports(days, larger, unit) }
  }
}

// Returns the square's side once the last of these days is counted, given its side before that.
fn side_after(days: [Day], before: Size, unit: Unit) -> Size {
  proved require days.size > 0 and is_largest(days[..days.size - 1], before, unit)
  claim is_largest(days, result, unit)

  // One day can't add more than one to the side, so no other size has to be tried.
  next = before + 1

  if not days[days.size - 1].reaches(next, unit) { return before }
  if days.count(day => day.reaches(next, unit)) >= next { next } else { before }
}

// The square's side on the evening of each day.
fn sides_by_day(days: [Day], unit: Unit) -> List<Size> {
  claim result.size == days.size
  claim every at, side in result { is_largest(days[..at + 1], side, unit) }

  var sides = List<Size>()
  var latest: Size = 0
  for done in 0..days.size {
    invariant sides.size == done and is_largest(days[..done], latest, unit)

    latest = side_after(days[..done + 1], latest, unit)
    sides.push(latest)
  }

  sides
}

pub fn steps(days: [Day], unit: Unit) -> List<Step> {
  var found = List<Step>(), since = 0
  for at, side in sides_by_day(days, unit) {
    if side == found.size { continue }
    effort = days[since..at + 1]
    distance = effort.sum(day => day.distance)
    found.push(Step { side, date: days[at].date, days: effort.size, distance })
    since = at + 1
  }

  found
}

// Sums up each year that has a ride.
pub fn seasons(days: [Day], unit: Unit) -> List<Season> {
  var years = Map<Int, Season>(), before = 0
  for at, side in sides_by_day(days, unit) {
    year = days[at].date.year
    edit season = years.get_or_insert(year, Season { year, days: 0, distance: 0, side, gain: 0 })
    season.days += 1
    season.distance += days[at].distance
    season.side = side
    season.gain += side - before
    before = side
  }

  years.values()
}
