import random
import test_tabs { css, open_tab }
import time { Date }
import ./helpers { imagine, open_file, open_still, open_with, small_log, text_of }

with test_tabs

test "the page opens on the sample's number, in either unit" {
  set_time_limit(120s)
  tab = open_tab("/")
  expect tab.texts(css("#side, #meaning")) == ["68", "68 days of at least 68 miles"]
  tab.click("km")
  expect tab.texts(css("#side, #meaning")) == ["97", "97 days of at least 97 kilometers"]
}

test "the example in README.md gives the square and the target that it shows" {
  set_time_limit(120s)
  tab = open_with("2026-05-02 12\n2026-05-09 2.5\n2026-05-09 2\n2026-05-16 3.99\n2026-05-23 10 km")
  expect text_of(tab, "#side, #meaning, #totals")
    == "3 | 3 days of at least 3 miles | 26.7 mi in 4 days of riding"
  expect tab.is_visible("To make it 4")
  expect text_of(tab, "#needed, #so-far")
    == "1 more day of at least 4 miles | Your log has 3 of the 4."
}

test "thirty years of riding every day are counted exactly" {
  set_time_limit(120s)

  // Each length from 1 to 110 miles comes up 100 times, so 200 days reach 109 and 100 reach 110.
  lines = List.filled_by(11_000, i => "{Date.from_day_number(9000 + i)} {i * 7 % 110 + 1}")
  tab = open_still()
  tab.click("Paste your log")
  open_file(tab, lines.join("\n"))
  tab.click("Build my staircase")
  expect text_of(tab, "#side, #needed") == "109 | 10 more days of at least 110 miles"
}

test "thirty years of Strava's rides are each moved to their own day" {
  set_time_limit(120s)

  // Every other date in UTC has two rides of 50 km, and Sydney's midnight comes between them.
  var text = "Activity ID,Activity Date,Activity Type,Distance\n"
  for i in 0..11_000 {
    date = Date.from_day_number(9000 + i / 2 * 2)
    text.add("{i},{date} {if i % 2 == 0 { 3 } else { 21 }}:00:00,Ride,50\n")
  }

  tab = open_still(zone: "Australia/Sydney")
  tab.click("km")
  tab.click("Paste your log")
  open_file(tab, text, name: "activities.csv")
  tab.click("Build my staircase")
  expect text_of(tab, "#side, #totals") == "50 | 550,000 km in 11,000 days of riding"
}

test "the most extreme dates and distances can be drawn in every arrangement" {
  set_time_limit(120s)
  tab = open_with("9999-12-31 5000\n0001-01-01 0.5\n2024-02-29 0.000001")
  for stop in ["By date", "Longest first", "The square"] { tab.click(stop) }
  tab.type("Target", "5000")
  expect text_of(tab, "#side, #needed") == "1 | 4,999 more days of at least 5,000 miles"
  tab.type("Replay date", "0")
  expect text_of(tab, "#side, #story") == "0 | There’s no square yet."
}

test "a saved log that no longer has any rides still gives a page" {
  set_time_limit(120s)
  tab = open_still()
  tab.store(:local, "log", `{"text":"","unit":"miles","order":"day_first"}`)
  expect text_of(tab, "#side, #needed") == "0 | 1 more day of at least 1 mile"
}

test "the page fits a phone" {
  set_time_limit(120s)
  tab = open_still()
  tab.resize(360, 740)
  tab.click("Imagine those 4 days")
  tab.click("Larger target")
  expect not tab.overflows_horizontally(css("html"))
}

// Chromium scrolls for a key in real time, which a test can't wait for, so a click after End may
// miss a control that's still moving. In a window this tall, the page has nowhere to scroll.
const tall_window = 2400

test "random use doesn't break the page" {
  set_time_limit(240s)
  tab = if each(true, false) { open_still() } else { open_with(small_log) }
  tab.resize(1280, tall_window)
  tab.set_frame_rate(4)
  tab.run_random_steps(60)
  expect tab.bounding_box(css("html")).height <= F64(tall_window)
}

// The model keeps each date's thousandths of a mile, and shares no code with the rules.
fn days_of_at_least(model: Map<Text, Int>, miles: Int) -> Int {
  model.count((_, length) => length >= miles * 1000)
}

fn square_of(model: Map<Text, Int>) -> Int {
  var largest = 0
  for side in 1..=model.size {
    if days_of_at_least(model, side) >= side { largest = side }
  }

  largest
}

const small_days: List<(Text, Int)> = [
  ("2024-03-02", 4000),
  ("2024-06-01", 7500),
  ("2024-09-07", 2000),
  ("2025-02-01", 6000),
  ("2025-07-05", 4999),
  ("2026-04-04", 9000),
]

test "random planning in an ordinary window agrees with a plain count of the days" {
  set_time_limit(240s)
  tab = open_with(small_log)
  dates = small_days.map(day => day.0) + ["2025-01-01", "2025-01-02"]
  var rng = random.new(1), model = Map.of(small_days, day => day), target = 5
  for step in 0..40 {
    match rng.below(8) {
      0..=3 => {
        (date, length) = (dates[rng.below(dates.size)], 1 + 500 * rng.below(12))
        imagine(tab, "{length / 1000}.{(length % 1000).zero_pad(3)}", date)
        model.get_or_insert(date, 0) += length
      }
      4 | 5 => {
        target = 5 + rng.below(12)
        tab.type("Target", "{target}")
      }
      6 => {
        count = target - days_of_at_least(model, target)
        if count > 0 {
          tab.click(if count == 1 { "Imagine that day" } else { "Imagine those {count} days" })
          for day in 0..count { model["Saturday {step}.{day}"] = target * 1000 }
        }
      }
      else => {
        tab.reload()
        target = 5
      }
    }

    (side, needed) = (square_of(model), target - days_of_at_least(model, target))
    expect text_of(tab, "#side, #could-be") == if side > 4 { "4 | {side} imagined" } else { "4" }
    expect text_of(tab, "#needed")
      == if needed > 0 {
        "{needed.with_noun("more day", "more days")} of at least {target} miles"
      } else {
        "Your imagined rides would do it."
      }
  }

  expect square_of(model) > 8
}

// A saved log is read afresh on each visit, so a line that once counted may now be refused.
test "the headline says when the saved log has lines that don't count" {
  set_time_limit(120s)
  tab = open_with(small_log)
  expect text_of(tab, "#unread") == ""
  tab.store(
    :local,
    "log",
    `{"text":"2024-05-18 40\n18 May 62.5","unit":"miles","order":"day_first"}`,
  )
  expect text_of(tab, "#side, #unread") == "1 | 1 line couldn’t be read. Edit your log to see why."
}

test "a day of impossible length doesn't give targets that no ride could reach" {
  set_time_limit(240s)
  tab = open_with("2024-05-18 5000\n".repeat(100))
  expect tab.attribute("Target", "max") == "5000"
}

test "a saved log whose rides no longer count says so, and can be mended" {
  set_time_limit(240s)
  text = each("2024-05-18 0", `Datum,Minuten,Strecke\n2024-05-18,95,40`)
  tab = open_still()
  tab.store(:local, "log", "\{\"text\":\"{text}\",\"unit\":\"miles\",\"order\":\"day_first\"}")
  tab.reload()
  for stop in ["By date", "Longest first", "The square"] {
    tab.click(stop)
    expect not tab.screen().contains("1970")
  }

  expect text_of(tab, "#side, #totals, #no-rides")
    == "0 | 0 mi in 0 days of riding | No rides were found in your log. Edit it to mend or add some."

  tab.click("Edit your log")
  expect tab.value("Rides") == text.replace(`\n`, "\n")
  tab.type("Rides", "2024-05-18 40")
  tab.click("Build my staircase")
  expect text_of(tab, "#side, #no-rides") == "1"
}
