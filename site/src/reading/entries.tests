// Writes rides out in the ways that a log may, and says what each means without using the reader.
import time { Date }
import ../rules/days { Ride }
import ../rules/distance { Unit }
import ./dates { DateOrder }

// These are the dates from 1970 to 2069, which a two-digit year can name.
type DayNumber = Int where 0 <= it <= 36_524
type Whole = Int where 0 <= it <= 4999
type Digit = Int where 0 <= it <= 9
type Decimals = List<Digit> where it.size <= 9

type DateStyle = iso | slashes | points | short_year | day_then_name | name_then_day
type Mark = point | comma | grouped

table TimeStyle | written: Str {
  no_time       | ""
  minutes       | " 07:30"
  afternoon     | ", 8:12:00 PM"
  utc           | "T23:59:59.999Z"
  offset        | "T23:30:00-08:00"
}

// Each has the ticks in a thousand of it, and 0 stands for the log's own unit.
pub table UnitWord | written: Str | thousand: Int {
  bare             | ""           | 0
  mi               | "mi"         | 25_146_000_000_000
  miles            | "Miles"      | 25_146_000_000_000
  k                | "k"          | 15_625_000_000_000
  km               | "KM"         | 15_625_000_000_000
  kilometre        | "kilometre"  | 15_625_000_000_000
  kilometers       | "kilometers" | 15_625_000_000_000
  meters           | "meters"     | 15_625_000_000
}

pub table Notes | written: Str {
  no_notes      | ""
  words         | "to the coast"
  commas        | "wet, cold; 3,5 hours"
  count         | "2 laps"
  other_ride    | "see 2020-01-01 99 km"
  accents       | "café"
}

pub data Entry {
  day: DayNumber,
  date_style: DateStyle,
  time: TimeStyle,
  whole: Whole,
  decimals: Decimals,
  mark: Mark,
  unit: UnitWord,
  notes: Notes,
}

const months: List<Text> = [
  "Jan", "February", "MAR", "April", "May", "Jun", "July", "Aug", "Sept", "oct", "Nov", "December",
]

pub fn Entry.date_text(self, order: DateOrder) -> Text {
  Date { year, month, day } = Date.from_day_number(@day)
  (first, second) = if order == :day_first { (day, month) } else { (month, day) }
  date = match @date_style {
    :iso => "{year}-{month.zero_pad(2)}-{day.zero_pad(2)}"
    :slashes => "{first.zero_pad(2)}/{second.zero_pad(2)}/{year}"
    :points => "{first}.{second}.{year}"
    :short_year => "{first}/{second}/{(year % 100).zero_pad(2)}"
    :day_then_name => "{day} {months[month - 1]} {year}"
    :name_then_day => "{months[month - 1]} {day}, {year}"
  }

  "{date}{@time.written}"
}

pub type YearlessStyle = slashes | dashed_name | points | day_then_name | name_then_day

pub fn Entry.without_year(self, style: YearlessStyle) -> Text {
  Date { month, day, .. } = Date.from_day_number(@day)
  date = match style {
    :slashes => "{day}/{month}"
    :dashed_name => "{day}-{months[month - 1]}"
    :points => "{day}.{month}."
    :day_then_name => "{day} {months[month - 1]}"
    :name_then_day => "{months[month - 1]} {day}"
  }

  "{date}{@time.written}"
}

pub fn Entry.figure(self) -> Text {
  decimals = @decimals.map(digit => "{digit}").join("")
  if decimals.is_empty() { return "{@whole}" }
  match @mark {
    :point => "{@whole}.{decimals}"
    :comma => "{@whole},{decimals}"
    :grouped => "{@whole.with_commas()}.{decimals}"
  }
}

// A figure such as 1,200 has to be reported.
pub fn Entry.is_unclear(self) -> Bool { @mark == :comma and @decimals.size == 3 }

pub fn Entry.ride(self, usual: Unit) -> Ride {
  var millionths: Int = @whole
  for place in 0..6 { millionths = millionths * 10 + (@decimals.get(place) else 0) }

  word = if @unit != :bare { @unit } else if usual == :miles { UnitWord.mi } else { UnitWord.km }
  distance = Int(i128(millionths) * word.thousand / 1_000_000_000)
  Ride { date: Date.from_day_number(@day), distance }
}

pub fn quoted(cell: Str) -> Text { "\"{cell}\"" }
