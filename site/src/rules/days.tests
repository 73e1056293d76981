import ./helpers { date, miles, ride }

test "rides on one date are added, wherever they are in the log" {
  days = add_up([ride("2024-05-02", 20.0), ride("2023-12-31", 7.0), ride("2024-05-02", 11.5)])
  expect days == [
    Day { date: date("2023-12-31"), distance: miles(7.0) },
    Day { date: date("2024-05-02"), distance: miles(31.5) },
  ]
}

test "ten tenths make a whole mile, though they wouldn't as floats" {
  expect add_up(List.filled(10, ride("2024-05-02", 0.1)))[0].reaches(1, :miles)
  expect not add_up([ride("2024-05-02", 0.999)])[0].reaches(1, :miles)
}

expect add_up([]).is_empty()
