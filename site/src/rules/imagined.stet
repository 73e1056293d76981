// What an imagined ride would do for the square.
import time { Date }
import ./days { Day, Ride, add_up, dates_reaching, total_on }
import ./distance { Distance, Unit }
import ./staircase { Staircase, counted_from_days, qualifying }

// A ride gives one more qualifying day to each target from `first` to `last`, if there are any.
// `already` is the distance that its date had without it.
pub data Help { already: Distance, first: Int, last: Int }

pub fn Help.covers(self, target: Int) -> Bool { @first <= target <= @last }

// `earlier` has the logged rides, and those that were imagined before this one. So if two rides
// share a date, only the one that carries the day past a target gets the credit for it.
pub fn help_from(ride: Ride, earlier: [Ride], side: Size, unit: Unit) -> Help {
  claim result.already == total_on(earlier, ride.date)
  claim every target: Int {
    (result.first <= target <= result.last)
      == (target > side
        and total_on(earlier, ride.date)
          < target * unit.ticks
          <= total_on(earlier + [ride], ride.date))
  }

  already = earlier.sum(other => if other.date == ride.date { other.distance } else { 0 })
  Help {
    already,
    first: max(side, unit.whole(already)) + 1,
    last: unit.whole(already + ride.distance),
  }
}

// Each imagined ride comes after all the logged ones, and after those that were imagined before it.
pub fn help_from_each(imagined: [Ride], logged: [Ride], side: Size, unit: Unit) -> List<Help> {
  claim result.size == imagined.size
  claim every at, help in result {
    ride = imagined[at]
    already = total_on(logged, ride.date) + total_on(imagined[..at], ride.date)
    help.already == already and every target: Int {
      (help.first <= target <= help.last)
        == (target > side and already < target * unit.ticks <= already + ride.distance)
    }
  }

  List.filled_by(imagined.size, at => help_from(imagined[at], logged + imagined[..at], side, unit))
}

// The list promises a target as many days as it really gains, even if rides share a date.
pub proof fn help_adds_up(
  imagined: [Ride],
  logged: [Ride],
  all: [Ride],
  side: Size,
  target: Int,
  unit: Unit,
) {
  require identical(all, logged + imagined) and target > side
  claim help_from_each(imagined, logged, side, unit).count(help => help.covers(target))
    == qualifying(add_up(all), target, unit) - qualifying(add_up(logged), target, unit)

  helps = help_from_each(imagined, logged, side, unit)
  credits_add_up(helps, imagined, logged, target, target * unit.ticks)
}

proof fn credits_add_up(helps: [Help], imagined: [Ride], logged: [Ride], target: Int, least: Int) {
  require helps.size == imagined.size
  require every at, ride in imagined {
    already = total_on(logged, ride.date) + total_on(imagined[..at], ride.date)
    helps[at].covers(target) == (already < least <= already + ride.distance)
  }

  claim helps.count(help => help.covers(target))
    == dates_reaching(logged + imagined, least) - dates_reaching(logged, least)

  if imagined.is_empty() { return }
  last = imagined.size - 1
  credits_add_up(helps[..last], imagined[..last], logged, target, least)
}

// The imagined rides that have been ridden, when the logged ones change from `before` to `after`.
pub fn ridden_plans(imagined: [Ride], before: [Ride], after: [Ride]) -> List<Ride> {
  claim result == imagined.filter(
    plan => after.count(ride => ride.date == plan.date)
      > before.count(ride => ride.date == plan.date)
  )

  // A plan never goes unless its date has a logged ride, nor for a log that hasn't changed.
  claim every plan in result {
    any ride in after { ride.date == plan.date }
  }

  claim if identical(before, after) { result.is_empty() }

  imagined.filter(plan => count_on(after, plan.date) > count_on(before, plan.date))
}

fn count_on(rides: [Ride], date: Date) -> Int { rides.count(ride => ride.date == date) }

// The shortest extra ride that would have made this day qualify, in whole hundredths of the unit.
// Distances are shown rounded down to those, so a finer one would look shorter than it has to be.
pub fn top_up(day: Day, target: Int, unit: Unit) -> Ride {
  claim result.date == day.date
  claim result.distance * 100 % unit.ticks == 0
  claim 0
    <= day.distance + result.distance - max(day.distance, target * unit.ticks)
    < unit.ticks / 100

  hundredth = unit.ticks / 100
  short = max(0, target * unit.ticks - day.distance)
  Ride { date: day.date, distance: short.ceil_div(hundredth) * hundredth }
}

spec fn is_free(rides: [Ride], date: Date) -> Bool {
  every ride in rides { ride.date != date }
}

spec fn is_free_saturday(rides: [Ride], date: Date) -> Bool {
  date.weekday() == 6 and is_free(rides, date)
}

// The next Saturdays after today that have no ride, so that a ride on each is a day of its own.
pub fn free_saturdays(rides: [Ride], today: Date, count: Size) -> List<Date> {
  claim result.size == count
  claim every date in result { date > today and is_free_saturday(rides, date) }
  claim every later in 0..result.size {
    every earlier in 0..later { result[earlier] < result[later] }
  }

  // No free Saturday is passed over.
  claim every other: Date {
    if other > today and is_free_saturday(rides, other) {
      result.has(other) or every date in result { date < other }
    }
  }

  taken = Set.of(rides.map(ride => ride.date))
  var found = List<Date>(), date = today
  while found.size < count {
    invariant found.size <= count and date >= today
    invariant every earlier in found {
      today < earlier <= date and is_free_saturday(rides, earlier)
    }

    invariant every other: Date {
      if today < other <= date and is_free_saturday(rides, other) { found.has(other) }
    }

    date = date.plus_days(1) else panic("no log fills every Saturday until the year 9999")
    if date.weekday() == 6 and not taken.has(date) { found.push(date) }
  }

  found
}

// The rides that "Imagine those days" adds, which are one for each day that the target needs.
pub fn rides_needed(rides: [Ride], target: Size, unit: Unit, today: Date) -> List<Ride> {
  claim result.size == Staircase(add_up(rides), unit).days_needed(target)
  claim every ride in result { ride.distance == target * unit.ticks }
  claim every ride in result { ride.date > today and is_free_saturday(rides, ride.date) }

  claim every later in 0..result.size {
    every earlier in 0..later { result[earlier].date < result[later].date }
  }

  needed = Staircase(add_up(rides), unit).days_needed(target)
  free_saturdays(rides, today, needed).map(date => Ride { date, distance: target * unit.ticks })
}

// Adding those rides gives the rider her square.
pub proof fn needed_rides_are_enough(
  rides: [Ride],
  all: [Ride],
  target: Size,
  unit: Unit,
  today: Date,
) {
  require identical(all, rides + rides_needed(rides, target, unit, today))
  claim Staircase(add_up(all), unit).side() >= target

  counted_from_days(add_up(rides), target, unit)
  counted_from_days(add_up(all), target, unit)
  each_is_a_new_day(rides, rides_needed(rides, target, unit, today), target * unit.ticks)
}

// No fewer rides would, however long they were and whatever their dates.
pub proof fn fewer_rides_are_not(
  rides: [Ride],
  more: [Ride],
  all: [Ride],
  target: Size,
  unit: Unit,
) {
  require identical(all, rides + more)
  require more.size < Staircase(add_up(rides), unit).days_needed(target)
  claim Staircase(add_up(all), unit).side() < target

  counted_from_days(add_up(rides), target, unit)
  counted_from_days(add_up(all), target, unit)
  each_is_one_day_at_most(rides, more, target * unit.ticks)
}

proof fn each_is_a_new_day(rides: [Ride], more: [Ride], least: Int) {
  require every ride in more { ride.distance >= least > 0 and is_free(rides, ride.date) }
  require every later in 0..more.size {
    every earlier in 0..later { more[earlier].date != more[later].date }
  }

  claim dates_reaching(rides + more, least) == dates_reaching(rides, least) + more.size

  if not more.is_empty() { each_is_a_new_day(rides, more[..more.size - 1], least) }
}

proof fn each_is_one_day_at_most(rides: [Ride], more: [Ride], least: Int) {
  claim dates_reaching(rides + more, least) <= dates_reaching(rides, least) + more.size

  if not more.is_empty() { each_is_one_day_at_most(rides, more[..more.size - 1], least) }
}
