// Wording that several views share.
import time { Date }
import zone
import ../rules/days { Ride }
import ../rules/distance { Unit }
import ../rules/imagined { Help }

pub fn count_days(count: Int) -> Text { count.with_noun("day", "days") }

// The month is named, so that a date that was read the wrong way round gets noticed.
pub fn show_date(date: Date) -> Text { zone.format("%-d %b %Y", date.start_of_day()) }

pub fn show_month(date: Date) -> Text { zone.format("%b %Y", date.start_of_day()) }

pub fn describe_help(ride: Ride, help: Help, unit: Unit) -> Text {
  targets = if help.first < help.last {
    "Helps targets {help.first} to {help.last}."
  } else if help.first == help.last {
    "Helps target {help.first}."
  } else {
    "Helps no target."
  }

  if help.already == 0 { return targets }
  "Takes that day to {unit.show(help.already + ride.distance)}. {targets}"
}
