test "a mile is exactly 1.609344 kilometers" {
  expect Unit.miles.ticks == Unit.kilometers.ticks / 1_000_000 * 1_609_344
}

test "a distance is shown rounded down" {
  mile = Unit.miles.ticks
  expect Unit.miles.show(63 * mile - 1) == "62.99 mi"
  expect Unit.miles.show(63 * mile) == "63 mi"
  expect Unit.miles.show(1200 * mile + mile / 2) == "1,200.5 mi"
  expect Unit.miles.show(mile / 20) == "0.05 mi"
  expect Unit.miles.show(1) == "under 0.01 mi"
  expect Unit.kilometers.show(62 * mile) == "99.77 km"
  expect Unit.miles.show(2_000_000 * mile - 1) == "1,999,999.99 mi"
}
