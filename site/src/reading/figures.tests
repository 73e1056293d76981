import ../rules/helpers { miles }

test "a distance can be written in several ways" {
  expect read_distance(each("42.5", " 42,5 ", "42.50mi", "42.5 Miles to the coast"), :miles)
    == miles(42.5)
  expect read_distance("1,200.5", :miles) == miles(1200.5)
  expect read_distance(".5", :miles) == miles(0.5)
  expect read_distance("5000", :miles) == miles(5000.0)
}

test "a unit that's written wins, and is converted exactly" {
  expect read_distance("160.9344 km", :miles) == miles(100.0)
  expect read_distance("160934.4", :meters) == miles(100.0)
  expect read_distance("160.9343 km", :miles) < miles(100.0)
}

test "no run of nines reaches the next whole number" (whole: u8, nines: u8, unit: Unit) {
  distance = read_distance("{whole}.{"9".repeat(nines)}", measure_of(unit))
  expect unit.whole(distance) == whole
}

test "what might be misread is refused" {
  expect read_distance(
    each("", ".", "-5", "far", "1.2.3", "1.234,5"),
    :miles,
  ) fails Problem.no_distance
  expect read_distance(each("45 min", "45m", "1e3", "1:30"), :miles) fails Problem.unknown_unit
  expect read_distance("1,200", :miles) fails Problem.unclear_comma
  expect read_distance(each("5000.1", "999999999999999999"), :miles) fails Problem.too_long
}

// The claims take the unit as `measure_after` finds it, so only tests check these words.
test "every word for a unit means that unit, whatever the log's own" (usual: Measure) {
  for word in ["mi", "mile", "miles"] { expect read_distance("62.5 {word}", usual) == miles(62.5) }
  for word in ["k", "km", "kms", "kilometer", "kilometers", "kilometre", "kilometres"] {
    expect read_distance("100.584 {word}", usual) == miles(62.5)
  }

  for word in ["meter", "meters", "metre", "metres"] {
    expect read_distance("100584 {word}", usual) == miles(62.5)
  }
}
