import ../rules/helpers { ride }
import ./reading { Skipped }

test "a line can be laid out in several ways" {
  line = each(
    "2024-05-18 62.5",
    "2024-05-18 62,5",
    "2024-05-18 62.5 mi, into the wind",
    "2024-05-18, 62.5, over the moor",
    "2024-05-18T07:30:00Z\t62.5",
    "18/05/2024;62,5",
    "May 18, 2024: 62.5 miles in the rain",
    "18 May 2024 - 100.584 km",
    `"2024-05-18","100.584","km"`,
  )

  expect read_lines(line, :miles, :day_first) == Reading { rides: [ride("2024-05-18", 62.5)] }
}

test "a line that can't be read is reported by its number, and the others are kept" {
  found = read_lines(
    "2024-05-18 40\r\n\r\n2024-02-30 50\r\n2024-05-19\r\n2024-05-20 -5\r\n2024-05-18 22",
    :miles,
    :day_first,
  )

  expect found.rides == [ride("2024-05-18", 40.0), ride("2024-05-18", 22.0)]
  expect found.skipped == [
    Skipped { line: 3, problem: :no_date },
    Skipped { line: 4, problem: :no_distance },
    Skipped { line: 5, problem: :no_distance },
  ]
}

test "every line is either read or reported" (endings: List<Text>) {
  text = endings.map(ending => "2024-05-18{ending}").join("\n")
  found = read_lines(text, :miles, :day_first)
  expect found.rides.size + found.skipped.size == text.lines().count(line => not line.is_blank())
}
