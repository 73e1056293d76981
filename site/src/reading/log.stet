// A log is kept as the rider wrote it, so that she can mend it or add to it later.
import json { Json }
import tzdata
import ../rules/distance { Unit }
import ./dates { DateOrder, read_date_alone }
import ./figures { measure_of }
import ./headings { is_title, starts_a_part }
import ./lines { read_lines }
import ./reading { Reading }
import ./tables { read_table }

// `unit` is for the distances that don't name their own. `zone` is for Strava's times, and is a
// name such as "Australia/Sydney".
pub data RideLog {
  text: Text,
  unit: Unit = :miles,
  order: DateOrder = :day_first,
  zone: Text? = none,
}

pub RideLog is Json

// The browser's zone only stands in for a log that has none.
pub fn RideLog.or_in_zone(self, browser_zone: Text?) -> RideLog {
  claim if @zone is not none { identical(result, self) }
  claim if @zone is none { identical(result, RideLog { ..self, zone: browser_zone }) }

  RideLog { ..self, zone: @zone else browser_zone }
}

// The zones come with the page, and not from the browser, so a log reads the same in any.
pub fn RideLog.read(self) -> Reading {
  // Every count and drawing starts from these rides, so none of them has a rest day.
  claim every found in result.recorded { found.ride.distance > 0 }

  // A file that a spreadsheet saved may begin with a byte-order mark.
  text = with_plain_endings(@text.strip_prefix("\u{feff}") else @text)
  lines = text.lines()
  usual = measure_of(@unit)
  home = if @zone is some(name) { tzdata.load(name) } else { none }

  // A sheet may be pasted below another, so each heading starts a part that's read by itself.
  var found = Reading {}, start = 0
  for end in 1..=lines.size {
    if end < lines.size and not starts_a_part(lines[end]) { continue }
    part = lines[start..end].join("\n")
    more = read_table(part, usual, @order, home) else read_lines(part, usual, @order)
    if start > 0 or end == lines.size or not is_title(more) { found.append(more, start) }
    start = end
  }

  found.drop_rest_days()
  found
}

// A file from an old Mac ends its lines in just a carriage return.
pub fn with_plain_endings(text: Str) -> Text { text.replace("\r\n", "\n").replace("\r", "\n") }

// Any zone will do for comparing the orders, so long as Strava's rows get read.
fn RideLog.read_with(self, order: DateOrder) -> Reading {
  RideLog { ..self, order, zone: "UTC" }.read()
}

// The order that makes sense of more of the dates, if either does.
pub fn RideLog.likelier_order(self) -> DateOrder? {
  lead = dates_read(@read_with(:day_first)) - dates_read(@read_with(:month_first))
  if lead > 0 { :day_first } else if lead < 0 { :month_first } else { none }
}

// A rest day's date says as much about the order as a ride's does.
fn dates_read(found: Reading) -> Int { found.recorded.size + found.zero_lines }

pub fn RideLog.depends_on_order(self) -> Bool {
  (one, other) = (@read_with(:day_first), @read_with(:month_first))
  one.rides() != other.rides() or one.zero_lines != other.zero_lines
}

// The order to start with, where both fit what's typed into this log or added to it. The saved one
// says nothing about the rider unless a date depends on it.
pub fn RideLog.starting_order(self, browser_order: DateOrder) -> DateOrder {
  // No saved ride changes its date because of where the log is opened.
  claim @read_with(result).rides() == @read_with(@order).rides()

  // This saves reading a long log again.
  if @order == browser_order { return @order }
  if has_ordered_date(@text) or @depends_on_order() { @order } else { browser_order }
}

const cell_ends = ascii_set(",;\t|\"\r\n")

// This also finds a date that gives no ride, such as a rest day's or one that she has yet to mend.
fn has_ordered_date(text: Str) -> Bool {
  var rest = text
  loop {
    cell = rest[..rest.bytes.find_in(cell_ends) else rest.size]
    if read_date_alone(cell, :day_first) != read_date_alone(cell, :month_first) { return true }
    if cell.size == rest.size { return false }
    rest = rest[cell.size + 1..]
  }
}
