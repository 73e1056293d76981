import ../rules/helpers { ride }
import ./helpers as reading_helpers { outdoor }
import ./reading { Skipped }

test "a line can be laid out in several ways" {
  line = each(
    "2024-05-18 62.5",
    "2024-05-18 62,5",
    "2024-05-18:62,5",
    "2024-05-18 62.5 mi, into the wind",
    "2024-05-18, 62.5, over the moor",
    "2024-05-18T07:30:00Z\t62.5",
    "18/05/2024;62,5",
    "May 18, 2024: 62.5 miles in the rain",
    "18 May 2024 - 100.584 km",
    `"2024-05-18","100.584","km"`,
  )

  expect read_lines(line, :miles, :day_first)
    == Reading { recorded: outdoor([ride("2024-05-18", 62.5)]) }
}

test "a figure keeps its comma and its unit, so kilometers aren't counted as miles" {
  line = each(
    `"2024-05-18","100,5840 km"`,
    `2024-05-18,"100,5840",km`,
    "2024-05-18, 100,5840 km",
    "2024-05-18 100.584, km",
    "2024-05-18,100.584,kilometer",
    `"2024-05-18","100,584.0","metres"`,
  )

  expect read_lines(line, :miles, :day_first)
    == Reading { recorded: outdoor([ride("2024-05-18", 62.5)]) }
}

test "between bare commas, a number after the distance is another column" {
  line = each("2024-05-18,42,5", "2024-05-18,42,18.5 km/h", "2024-05-18,42.0,67.6 km")
  expect read_lines(line, :miles, :day_first)
    == Reading { recorded: outdoor([ride("2024-05-18", 42.0)]) }
}

test "a line that could mean two distances is reported" {
  (line, problem) = each(
    ("2024-05-18,42,5 km", Problem.split_figure),
    ("2024-05-18,42,5,km", Problem.split_figure),
    (`2024-05-18,"1,200"`, Problem.unclear_comma),
    ("2024-05-18,4500,m", Problem.unknown_unit),
    (`2024-05-18 4"2`, Problem.unknown_unit),
    ("2024-05-18 62: 30 km of gravel", Problem.unknown_unit),
  )

  expect read_lines(line, :miles, :day_first) == Reading { skipped: [Skipped { line: 1, problem }] }
}

test "a date that lacks a part doesn't take it from the distance" {
  expect read_lines(each("18 May 62.5", "18/05 62.5", "2024-05 12.5"), :miles, :day_first)
    == Reading { skipped: [Skipped { line: 1, problem: :no_date }] }
}

test "a line that can't be read is reported by its number, and the others are kept" {
  found = read_lines(
    "2024-05-18 40\r\n\r\n2024-02-30 50\r\n2024-05-19\r\n2024-05-20 -5\r\n2024-05-18 22",
    :miles,
    :day_first,
  )

  expect found.rides() == [ride("2024-05-18", 40.0), ride("2024-05-18", 22.0)]
  expect found.skipped == [
    Skipped { line: 3, problem: :no_date },
    Skipped { line: 4, problem: :no_distance },
    Skipped { line: 5, problem: :no_distance },
  ]
}

test "every line is either read or reported" (endings: List<Text>) {
  text = endings.map(ending => "2024-05-18{ending}").join("\n")
  found = read_lines(text, :miles, :day_first)
  expect found.recorded.size + found.skipped.size == text.lines().count(line => not line.is_blank())
}
