// How the rider's browser writes dates, whatever its language.
import browser
import locale
import ../reading/dates { DateOrder }

// `locale` only tells kinds of English apart, since that's the page's language, and takes any other
// browser for an American one.
pub fn date_order() -> DateOrder {
  if locale.is_month_first() and not writes_day_first(navigator.language) {
    :month_first
  } else {
    :day_first
  }
}

// The year is left out, since Swedish writes 2024-04-03 but 3/4. A browser may give a tag that it
// can't use itself, such as "en-US@posix".
fn writes_day_first(tag: Str) -> Bool {
  format = DateTimeFormat(tag, day: "numeric", month: "numeric") catch _ { return false }
  format.format_to_parts(0).first_where(part => part.type is "day" | "month")?.type == "day"
}
