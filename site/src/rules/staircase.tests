import ./helpers { date, days_of, miles }

fn staircase_of(lengths: [F64]) -> Staircase { Staircase(days_of(lengths), :miles) }

expect staircase_of([]).side() == 0
expect staircase_of([0.999]).side() == 0
expect staircase_of([500.0]).side() == 1
expect staircase_of([3.0, 3.0, 3.0]).side() == 3
expect staircase_of([3.0, 2.999, 3.0]).side() == 2
expect staircase_of([3.0, 3.0, 3.0, 3.0, 3.0]).side() == 3

test "the square in kilometers isn't the one in miles, converted" {
  days = days_of([2.5, 2.5, 9.0, 2.485])
  expect Staircase(days, :miles).side() == 2

  // 2.485 miles are 3.9992 kilometers.
  expect Staircase(days, :kilometers).side() == 3
}

test "each target needs its own number of days" {
  staircase = staircase_of([1.0, 6.0, 3.9, 4.0, 5.5])
  expect [2, 3, 4, 5, 6, 7].map(target => staircase.days_needed(target)) == [0, 0, 1, 3, 5, 7]
  expect staircase.near_misses(5, 2).map(day => day.distance) == [miles(4.0), miles(3.9)]
  expect staircase.near_misses(1, 2).is_empty()
}

test "a day of just the target's length is no near miss, and tied misses stay in date order" {
  days = days_of([4.0, 5.0, 4.999, 4.0, 0.0])
  expect Staircase(days, :miles).near_misses(5, 9) == [days[2], days[0], days[3], days[4]]
  expect Staircase(days, :miles).near_misses(5, 0).is_empty()
}

test "the square matches a count of every possible side" (tenths: List<u8>) {
  var expected = 0
  for side in 1..=tenths.size {
    if tenths.count(length => length >= side * 10) >= side { expected = side }
  }

  expect staircase_of(tenths.map(length => F64(length) / 10.0)).side() == expected
}

test "a past staircase has that date's own riding, and nothing later" {
  days = days_of([2.0, 9.0, 3.0])
  expect Staircase(days, :miles).as_of(days[1].date).days == [days[1], days[0]]
  expect Staircase(days, :miles).as_of(date("2023-12-31")).days.is_empty()
}
