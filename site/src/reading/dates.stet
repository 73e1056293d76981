// Reads dates as logs and spreadsheets write them.
import json { Json }
import time { Date }

// How to read a date such as 03/04/2024.
pub table DateOrder | label: Str {
  day_first         | "Day, then month"
  month_first       | "Month, then day"
}

pub DateOrder is Json

const month_names: List<Text> = [
  "january", "february", "march", "april", "may", "june",
  "july", "august", "september", "october", "november", "december",
]

const digits = ascii_set("0123456789")
const in_part = ascii_set_where(c => c is '0'..='9' | 'a'..='z' | 'A'..='Z')
const between_parts = ascii_set(" ,./-")
pub const before_time = ascii_set(" ,T")
const in_time = ascii_set("0123456789:.+-Z")

// Reads the date that the text starts with, and returns it with the rest of the text.
// A time of day is passed over, so the date is the one that's written, whatever its zone.
pub fn read_date(text: Str, order: DateOrder) -> (Date, Str)? {
  (date, rest) = try read_date_alone(text, order)
  (date, without_time(rest))
}

// The same, but any time of day is left in the rest.
pub fn read_date_alone(text: Str, order: DateOrder) -> (Date, Str)? {
  (first, from_second) = next_part(text.trim())
  (second, from_third) = next_part(from_second)
  end = from_third.skip(0, digits)
  (third, rest) = (from_third[..end], from_third[end..])

  // "18 May 62.5" and "18-May,62,1200" have no year, and aren't rides in 2062.
  if digit_follows(rest, ".") { return none }
  gap = from_second[second.size..from_second.size - from_third.size]
  has_loose_year = not is_full_year(first) and third.size == 2 and gap is not "-" | "/" | "."
  if has_loose_year and may_follow_an_hour_or_distance(rest) { return none }
  (try date_of(first, second, third, order), rest)
}

// This is for spotting a second date in a row. If the wrong order hid one, it would seem to fit
// more of the log.
pub fn read_date_either_way(text: Str, order: DateOrder) -> (Date, Str)? {
  read_date(text, order) else read_date(text, :day_first) else try read_date(text, :month_first)
}

fn may_follow_an_hour_or_distance(text: Str) -> Bool {
  text.starts_with(",")
    or digit_follows(text, ":")
    or text.trim().first_bytes(2).lower_ascii() is "am" | "pm"
}

// Whether the text starts with this mark and then a digit.
fn digit_follows(text: Str, mark: Str) -> Bool {
  text.strip_prefix(mark) is some(rest) and rest.skip(0, digits) > 0
}

fn next_part(text: Str) -> (Str, Str) {
  end = text.skip(0, in_part)
  (text[..end], text[text.skip(end, between_parts)..])
}

fn date_of(first: Str, second: Str, third: Str, order: DateOrder) -> Date? {
  (year, month, day) = if is_full_year(first) {
    (first, second, third)
  } else if named_month(first) is not none
      or (order == :month_first and named_month(second) is none) {
    (third, first, second)
  } else {
    (third, second, first)
  }

  Date.of(try read_year(year), named_month(month) else try month.to_int(), try read_day(day))
}

fn is_full_year(text: Str) -> Bool { text.size == 4 and text.parse_digits(10) is not none }

fn read_year(text: Str) -> Int? {
  year = try text.to_int()
  match text.size {
    4 => year
    2 => if year < 70 { 2000 + year } else { 1900 + year }
    else => none
  }
}

fn named_month(text: Str) -> Int? {
  if text.size < 3 { return none }
  start = text.lower_ascii()
  month_names.find_where(name => name.starts_with(start)).map(at => at + 1)
}

fn read_day(text: Str) -> Int? {
  end = text.skip(0, digits)
  if text[end..] is "" | "st" | "nd" | "rd" | "th" { text[..end].to_int() } else { none }
}

fn without_time(text: Str) -> Str {
  clock = text[text.skip(0, before_time)..]
  hour_size = clock.skip(0, digits)
  if hour_size == 0 or not digit_follows(clock[hour_size..], ":") { return text }

  rest = clock[clock.skip(0, in_time)..]
  for half in [" am", " pm", "am", "pm"] {
    if rest.lower_ascii().starts_with(half) { return rest[half.size..] }
  }

  rest
}
