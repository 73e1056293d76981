import ../rules/helpers { date }
import ./entries { Entry, YearlessStyle }
import ./layouts { Layout, TwoDigits }
import ./log { RideLog }
import ./reading { Reading, Skipped }

fn date_in(text: Str, order: DateOrder) -> Date? { read_date(text, order).map(found => found.0) }

test "a date that can only mean one thing reads the same in either order" (order: DateOrder) {
  text = each(
    "2024-03-04",
    "2024/3/4",
    "4 March 2024",
    "4th Mar 2024",
    "04-MAR-24",
    "Mar 4, 2024, 8:12:00 PM",
    "2024-03-04T23:30:00-08:00",
  )
  expect date_in(text, order) == date("2024-03-04")
}

test "any other follows the order that's given" {
  expect date_in("03/04/2024", :day_first) == date("2024-04-03")
  expect date_in("3.4.98", :month_first) == date("1998-03-04")
  expect date_in("13/04/2024", :month_first) is none
}

test "a date that doesn't exist is refused" (order: DateOrder) {
  text = each("", "2023-02-29", "2024-13-01", "2024-03", "4 Ma 2024", "1/2/202", "4x May 2024", "é")
  expect date_in(text, order) is none
}

test "the rest of the line starts after the time" {
  text = each("2024-03-04, 12 mi", "2024-03-04 08:12, 12 mi", "Mar 4, 2024, 8:12:00 AM, 12 mi")
  expect read_date(text, :day_first) is some((_, ", 12 mi"))
}

test "a year of two digits is kept wherever it can't be an hour or a distance" {
  text = each("4 Mar 24", "4 Mar 24 62.5", "4 Mar 24\t62", "Mar 4, 24 07:30", "4-Mar-24,62")
  expect date_in(text, :day_first) == date("2024-03-04")
}

test "an hour or a distance isn't taken for a missing year" {
  (text, line) = each(
    ("18-May,62,1200", 1),
    ("18 May 62,5", 1),
    ("18 May 07:30, 62.5", 1),
    ("Date,Distance\n18 May 17:30,30", 2),
  )

  expect RideLog { text }.read() == Reading { skipped: [Skipped { line, problem: :no_date }] }
}

test "a date that has no year never gives a ride, whatever follows it" (
  entry: Entry,
  style: YearlessStyle,
  layout: Layout,
  distance: TwoDigits,
  climb: u8,
  order: DateOrder,
) {
  date = entry.without_year(style)
  figure = Entry { ..entry, whole: distance }.figure()
  text = each(
    "{date}{layout.first}{figure}{layout.later}{climb}",
    "Date;Distance\n{date};{figure}",
    "Date;Distance\n{date} {distance % 3 + 10} am;{figure}",
  )

  found = RideLog { text, order }.read()
  expect found.rides() == [] and found.skipped.size == 1
}
