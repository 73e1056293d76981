// Rides on the same date are added up before anything is ranked.
import json { Json }
import time { Date }
import ./distance { Distance, Unit }

pub data Ride { date: Date, distance: Distance }
pub Ride is Json

// All the riding on one date.
pub data Day { date: Date, distance: Distance }

// Whether the day qualifies for a target, which takes the full distance.
pub fn Day.reaches(self, target: Int, unit: Unit) -> Bool {
  claim result == (@distance >= target * unit.ticks)

  unit.whole(@distance) >= target
}

pub spec fn total_on(rides: [Ride], date: Date) -> Int {
  rides.sum(ride => if ride.date == date { ride.distance } else { 0 })
}

// How many dates have rides that add up to `least` or more, where that's above zero. Each is
// counted at the ride that takes it there.
pub spec fn dates_reaching(rides: [Ride], least: Int) -> Int {
  claim result >= 0

  ride = rides.last() else return 0
  earlier = rides[..rides.size - 1]
  already = total_on(earlier, ride.date)
  dates_reaching(earlier, least) + Int(already < least <= already + ride.distance)
}

pub fn is_in_calendar_order(days: [Day]) -> Bool {
  claim result == every later in 0..days.size {
    every earlier in 0..later { days[earlier].date < days[later].date }
  }

  every i in 1..days.size { days[i - 1].date < days[i].date }
}

// Returns one day for each date that has a ride, in calendar order.
pub fn add_up(rides: [Ride]) -> List<Day> {
  claim every day in result { day.distance == total_on(rides, day.date) }

  // No date is lost, made up or counted twice.
  claim every ride in rides {
    any day in result { day.date == ride.date }
  }

  claim every day in result {
    any ride in rides { ride.date == day.date }
  }

  claim is_in_calendar_order(result)

  // This lets a rule about rides speak for the days that are ranked.
  claim every least: Int {
    if least > 0 {
      result.count(day => day.distance >= least) == dates_reaching(rides, least)
    }
  } by {
    each_date_counts_once(result, rides, least)
  }

  totals = totals_by_date(rides)
  dates = totals.keys().sorted()
  dates.map(date => Day { date, distance: totals[date] })
}

fn totals_by_date(rides: [Ride]) -> Map<Date, Distance> {
  claim every date, total in result { total == total_on(rides, date) }
  claim every ride in rides { result.has(ride.date) }
  claim every date, _ in result {
    any ride in rides { ride.date == date }
  }

  var totals = Map<Date, Distance>()
  for at, ride in rides {
    invariant every date: Date { (totals.get(date) else 0) == total_on(rides[..at], date) }
    invariant every done in rides[..at] { totals.has(done.date) }
    invariant every date, _ in totals {
      any other in rides { other.date == date }
    }

    totals.get_or_insert(ride.date, 0) += ride.distance
  }

  totals
}

proof fn each_date_counts_once(days: [Day], rides: [Ride], least: Int) {
  require is_in_calendar_order(days)
  require every ride in rides {
    any day in days { day.date == ride.date }
  }

  claim if least > 0 {
    days.count(day => total_on(rides, day.date) >= least) == dates_reaching(rides, least)
  }

  ride = rides.last() else return
  earlier = rides[..rides.size - 1]
  each_date_counts_once(days, earlier, least)

  // The last ride changes just the day that has its date.
  at = days.find_where(day => day.date == ride.date) else return
  count_differs_at(
    days,
    at,
    day => total_on(rides, day.date) >= least,
    day => total_on(earlier, day.date) >= least,
  )
}
