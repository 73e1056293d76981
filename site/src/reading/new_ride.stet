// Reads the one ride that "Log a ride" is given.
import time { Date }
import ../rules/days { Ride }
import ../rules/distance { Unit }
import ./figures { measure_of, read_distance }
import ./problem { Problem }

pub type Refusal = unreadable(Problem) | zero | no_date | future

pub fn Refusal.advice(self) -> Text {
  match self {
    :unreadable(problem) => problem.advice()
    :zero => "A ride has to be longer than 0."
    :no_date => "Give the date of the ride."
    :future => "That date hasn’t come yet. A ride that you’re planning can be imagined instead."
  }
}

pub fn read_new_ride(typed: Str, unit: Unit, date: Date?, today: Date) -> Ride fails Refusal {
  claim succeeds
    == (read_distance(typed, measure_of(unit)) returns distance
      and distance > 0
      and date is some(day)
      and day <= today)

  claim if succeeds {
    date == result.date
      and read_distance(typed, measure_of(unit)) returns distance
      and distance == result.distance
  }

  length = read_distance(typed, measure_of(unit)) catch problem { fail Refusal.unreadable(problem) }
  if length == 0 { fail Refusal.zero }
  ridden_on = date else fail Refusal.no_date
  if ridden_on > today { fail Refusal.future }
  Ride { date: ridden_on, distance: length }
}
