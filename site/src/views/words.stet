// Wording that several views share.
import time { Date }
import zone

pub fn count_days(count: Int) -> Text { count.with_noun("day", "days") }

// The month is named, so that a date that was read the wrong way round gets noticed.
pub fn show_date(date: Date) -> Text { zone.format("%-d %b %Y", date.start_of_day()) }
