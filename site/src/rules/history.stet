// How the square grew. Each function here takes the days in calendar order.
import fields { Fields }
import time { Date }
import ./days { Day, is_in_calendar_order }
import ./distance { Distance, Unit }
import ./staircase { Staircase, counted_from_days, qualifying, supports }

// The square first had this side on this date, after this much riding since the step before.
pub data Step { side: Int, date: Date, days: Int, distance: Distance }

// `side` is the square's at the end of the year, and `gain` is how much of it the year added.
pub data Season { key year: Int, days: Int, distance: Distance, side: Int, gain: Int }
pub Season is Fields

spec fn is_largest(days: [Day], side: Int, unit: Unit) -> Bool {
  supports(days, side, unit) and every larger: Int {
    if larger > side { not supports(days, larger, unit) }
  }
}

// Returns the square's side once the last of these days is counted, given its side before that.
fn side_after(days: [Day], before: Size, unit: Unit) -> Size {
  proved require days.size > 0 and is_largest(days[..days.size - 1], before, unit)
  claim is_largest(days, result, unit)

  // One day can't add more than one to the side, so no other size has to be tried.
  next = before + 1

  if not days[days.size - 1].reaches(next, unit) { return before }
  if days.count(day => day.reaches(next, unit)) >= next { next } else { before }
}

// The square's side on the evening of each day.
fn sides_by_day(days: [Day], unit: Unit) -> List<Size> {
  claim result.size == days.size
  claim every at, side in result { is_largest(days[..at + 1], side, unit) }

  var sides = List<Size>()
  var latest: Size = 0
  for done in 0..days.size {
    // This is what `side_after` asks for.
    invariant sides.size == done and is_largest(days[..done], latest, unit)

    latest = side_after(days[..done + 1], latest, unit)
    sides.push(latest)
  }

  sides
}

// How many days of riding these steps took in all.
spec fn days_in(taken: [Step]) -> Int { taken.sum(step => step.days) }

// The step was taken on the last of the first `end` days, and counts the riding from `start` on.
spec fn is_step(step: Step, days: [Day], start: Int, end: Int, unit: Unit) -> Bool {
  0 <= start < end <= days.size
    and step.date == days[end - 1].date
    and step.distance == days[start..end].sum(day => day.distance)
    and supports(days[..end], step.side, unit)
    and not supports(days[..end - 1], step.side, unit)
}

// Returns a step for each side from 1 up to the square's.
pub fn steps(days: [Day], unit: Unit) -> List<Step> {
  claim is_largest(days, result.size, unit)
  claim every at, step in result {
    start = days_in(result[..at])
    step.side == at + 1 and is_step(step, days, start, start + step.days, unit)
  }

  var found = List<Step>(), since = 0
  for at, side in sides_by_day(days, unit) {
    invariant since == days_in(found) and 0 <= since <= at
    invariant is_largest(days[..at], found.size, unit)
    invariant every i, step in found {
      start = days_in(found[..i])
      step.side == i + 1 and is_step(step, days, start, start + step.days, unit)
    }

    if side == found.size { continue }
    effort = days[since..at + 1]
    distance = effort.sum(day => day.distance)
    found.push(Step { side, date: days[at].date, days: effort.size, distance })
    since = at + 1
  }

  found
}

// So the timeline can take the steps up to any side that the staircase has.
pub proof fn steps_end_at_the_square(days: [Day], unit: Unit) {
  claim steps(days, unit).size == Staircase(days, unit).side()

  // The staircase reaches that side, and not the next.
  side = steps(days, unit).size
  counted_from_days(days, side, unit)
  counted_from_days(days, side + 1, unit)
}

// The last of these steps that had been taken by the evening of a date.
pub fn latest_step(taken: [Step], date: Date) -> Step? {
  claim if result is some(step) { taken.has(step) and step.date <= date }

  taken.last_where(step => step.date <= date)
}

// On any date of a replay, the step that the timeline names is to the square that the chart shows.
pub proof fn replay_keeps_in_step(days: [Day], date: Date, unit: Unit) {
  require is_in_calendar_order(days)
  claim (latest_step(steps(days, unit), date)?.side else 0)
    == Staircase(days, unit).as_of(date).side()

  // The past staircase has the first days of the log, so it has the steps that those took.
  ridden = days.count(day => day.date <= date)
  ridden_days_come_first(days, date)
  past = Staircase(days, unit).as_of(date)
  side_is_largest(past, days[..ridden])

  taken = steps(days, unit)
  no_larger_earlier(days, ridden, past.side(), taken.size, unit)
  prove every at, step in taken { (step.date <= date) == (at < past.side()) } by {
    step_is_taken_once(step, days, days_in(taken[..at]), ridden, date, unit)
  }

  prove if past.side() > 0 { taken[past.side() - 1].date <= date }
}

proof fn side_is_largest(stairs: Staircase, days: [Day]) {
  require is_permutation(stairs.days, days)
  claim every side: Int { supports(days, side, stairs.unit) == (side <= stairs.side()) }
}

proof fn no_larger_earlier(days: [Day], ridden: Int, earlier: Int, side: Int, unit: Unit) {
  require 0 <= ridden <= days.size
    and supports(days[..ridden], earlier, unit)
    and is_largest(days, side, unit)
  claim earlier <= side
}

proof fn ridden_days_come_first(days: [Day], date: Date) {
  require is_in_calendar_order(days)

  spec ridden = days.count(day => day.date <= date)
  claim every at, day in days { (day.date <= date) == (at < ridden) }
  claim identical(days.filter(day => day.date <= date), days[..ridden])

  if not days.is_empty() { ridden_days_come_first(days[..days.size - 1], date) }
}

proof fn step_is_taken_once(
  step: Step,
  days: [Day],
  start: Int,
  ridden: Int,
  date: Date,
  unit: Unit,
) {
  require is_step(step, days, start, start + step.days, unit) and 0 <= ridden <= days.size
  require every at, day in days { (day.date <= date) == (at < ridden) }
  claim (step.date <= date) == supports(days[..ridden], step.side, unit)
}

// Whether this is the square's side when a year begins.
spec fn is_largest_before(days: [Day], year: Int, side: Int, unit: Unit) -> Bool {
  is_largest(days.filter(day => day.date.year < year), side, unit)
}

spec fn sums_up(season: Season, days: [Day], unit: Unit) -> Bool {
  year = season.year
  season.days == days.count(day => day.date.year == year)
    and season.distance == days.sum(day => if day.date.year == year { day.distance } else { 0 })
    and is_largest_before(days, year, season.side - season.gain, unit)
    and is_largest_before(days, year + 1, season.side, unit)
}

// Sums up each year that has a ride.
pub fn seasons(days: [Day], unit: Unit) -> List<Season> {
  require is_in_calendar_order(days)
  claim every season in result { season.days > 0 and sums_up(season, days, unit) }
  claim every day in days {
    any season in result { season.year == day.date.year }
  }

  claim every i in 1..result.size { result[i - 1].year < result[i].year }

  var years = Map<Int, Season>(), before = 0
  for at, side in sides_by_day(days, unit) {
    invariant is_largest(days[..at], before, unit)
    invariant every year, season in years {
      season.year == year and season.days > 0 and at > 0 and year <= days[at - 1].date.year
    }

    invariant if at > 0 { years.get(days[at - 1].date.year)?.side == before }
    invariant every _, season in years { sums_up(season, days[..at], unit) }
    invariant every day in days[..at] { years.has(day.date.year) }
    invariant every i in 1..years.size { years.keys()[i - 1] < years.keys()[i] }

    year = days[at].date.year
    prove every _, other in years {
      other.year == year or sums_up(other, days[..at + 1], unit)
    } by {
      past_year_is_settled(other, days, at, unit)
    }

    edit season = years.get_or_insert(year, Season { year, days: 0, distance: 0, side, gain: 0 })
    season.days += 1
    season.distance += days[at].distance
    season.side = side
    season.gain += side - before
    proof this_year_is_latest(days, at, season.side - season.gain, side, unit)
    prove sums_up(season, days[..at + 1], unit)
    before = side
  }

  years.values()
}

proof fn past_year_is_settled(season: Season, days: [Day], at: Int, unit: Unit) {
  require 0 <= at < days.size and sums_up(season, days[..at], unit)
  claim if season.year < days[at].date.year { sums_up(season, days[..at + 1], unit) }
}

proof fn this_year_is_latest(days: [Day], at: Int, first: Int, last: Int, unit: Unit) {
  require 0 <= at < days.size and is_in_calendar_order(days)

  spec year = days[at].date.year
  claim is_largest_before(days[..at + 1], year + 1, last, unit)
    == is_largest(days[..at + 1], last, unit)
  claim is_largest_before(days[..at + 1], year, first, unit)
    == is_largest_before(days[..at], year, first, unit)
  claim if at == 0 or days[at - 1].date.year < year {
    is_largest_before(days[..at], year, first, unit) == is_largest(days[..at], first, unit)
  }
}
