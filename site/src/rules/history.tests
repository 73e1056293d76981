import ./days { add_up }
import ./helpers { date, days_of, miles, ride }
import ./staircase { Staircase }

test "each step is dated by the day that completed it" {
  expect steps(days_of([0.5, 9.0, 1.9, 2.0, 3.0, 2.9, 3.0]), :miles) == [
    Step { side: 1, date: date("2024-01-02"), days: 2, distance: miles(9.5) },
    Step { side: 2, date: date("2024-01-04"), days: 2, distance: miles(3.9) },
    Step { side: 3, date: date("2024-01-07"), days: 3, distance: miles(8.9) },
  ]
}

test "a year's square counts the years before it" {
  log = add_up([
    ride("2020-06-01", 10.0),
    ride("2020-12-31", 5.5),
    ride("2021-01-01", 2.0),
    ride("2023-03-01", 3.0),
  ])
  expect seasons(log, :miles) == [
    Season { year: 2020, days: 2, distance: miles(15.5), side: 2, gain: 2 },
    Season { year: 2021, days: 1, distance: miles(2.0), side: 2, gain: 0 },
    Season { year: 2023, days: 1, distance: miles(3.0), side: 3, gain: 1 },
  ]
}

test "the steps up to any day add up to that day's square" (tenths: List<u8>, unit: Unit) {
  log = days_of(tenths.map(length => F64(length) / 10.0))
  all_steps = steps(log, unit)
  for at, day in log {
    expect all_steps.count(step => step.date <= day.date) == Staircase(log[..at + 1], unit).side()
  }
}

test "a first year with no square is listed, and an empty log has no years or steps" {
  expect seasons(add_up([ride("9999-12-31", 1.0), ride("0001-01-01", 0.0)]), :miles) == [
    Season { year: 1, days: 1, distance: 0, side: 0, gain: 0 },
    Season { year: 9999, days: 1, distance: miles(1.0), side: 1, gain: 1 },
  ]
  expect seasons([], :miles).is_empty() and steps([], :miles).is_empty()
}
