import json
import random
import tasks
import test_tabs { BrowserTab, css, wait }
import time { Date }
import ../helpers {
  build_log, forget_log, imagine, number_of, open_still, open_with, rows_of, small_log, text_of,
}
import ../rules/helpers as rule_helpers { ride }

with test_tabs

test "each imagined ride lists the targets that it would help, newest first" {
  set_time_limit(120s)
  tab = open_with(small_log)
  imagine(tab, "8.9", "2030-01-01")
  imagine(tab, "4.99", "2030-01-02")
  imagine(tab, "3", "2024-06-01")
  expect tab.texts(css("#imagined small")) == [
    "Takes that day to 10.5 mi. Helps targets 8 to 10.",
    "Helps no target.",
    "Helps targets 5 to 8.",
  ]

  expect text_of(tab, "#imagined .helps strong") == "8.9 mi on 1 Jan 2030"
  strip = "#imagined li:first-child .helped"
  expect (number_of(tab, strip, "x"), number_of(tab, strip, "width")) == (8.0, 3.0)
}

test "two imagined rides on one date are one day" {
  set_time_limit(120s)
  tab = open_with(small_log)
  imagine(tab, "2.5", "2030-01-01")
  imagine(tab, "2.5", "2030-01-01")
  expect text_of(tab, "#imagined small")
    == "Takes that day to 5 mi. Helps target 5. | Helps no target."
  tab.type("Date (optional)", "2030-01-01")
  tab.type("Distance", "1")
  expect text_of(tab, "#preview") == "1 Jan 2030: Takes that day to 6 mi. Helps target 6."
}

test "the form explains an entry before it's added, and adds it only once" {
  set_time_limit(120s)
  tab = open_with(small_log)
  tab.type("Date (optional)", "2030-01-01")
  for typed in ["far", "0", "-5"] {
    tab.type("Distance", typed)
    expect text_of(tab, "#preview") == "Give a distance, such as 42.5 or 68 km."
    expect tab.is_disabled("Add")
  }

  tab.type("Distance", "10 km")
  expect text_of(tab, "#preview") == "1 Jan 2030: Helps targets 5 to 6."
  tab.press_in("Distance", "enter")
  tab.press_in("Distance", "enter")
  expect text_of(tab, "#imagined strong") == "6.21 mi on 1 Jan 2030"
}

test "undoing a removal keeps what another tab has added meanwhile" {
  set_time_limit(120s)
  tab = open_with(small_log)
  other = open_still()
  imagine(tab, "5", "2030-01-01")
  imagine(other, "6", "2030-01-02")
  tab.click("Clear all")
  imagine(other, "7", "2030-01-03")
  tab.click("Undo")
  other.click("Remove 5 mi on 1 Jan 2030")
  tab.reload()
  expect text_of(tab, "#imagined strong") == "6 mi on 2 Jan 2030 | 7 mi on 3 Jan 2030"
}

test "imagined rides go with the sample, but outlast an edit of the rider's own log" {
  set_time_limit(120s)
  tab = open_still()
  imagine(tab, "80", "2030-01-01")
  for _ in 0..2 {
    build_log(tab, small_log)
    imagine(tab, "5", "2030-01-02")
  }

  expect text_of(tab, "#imagined strong") == "5 mi on 2 Jan 2030 | 5 mi on 2 Jan 2030"
}

// All that the page says of the log alone, and what it has saved of it.
fn log_as_seen(tab: BrowserTab) -> (Text?, Text, List<Text>) {
  (tab.stored(:local, "log"), text_of(tab, "#side, #totals, #story"), rows_of(tab, "#figures"))
}

test "no way of imagining a ride, or of taking one back, changes the log" {
  set_time_limit(120s)
  tab = open_with(small_log)
  before = log_as_seen(tab)
  expect before.0 is some(saved) and saved.contains("2026-04-04 9")
  expect before.2.size == 3

  // This one is just like a logged ride, so removing it by value mustn't take that instead.
  imagine(tab, "9", "2026-04-04")
  for button in [
    "Top up 2 Mar 2024",
    "Imagine that day",
    "Remove 9 mi on 4 Apr 2026",
    "Undo",
    "Clear all",
  ] {
    expect log_as_seen(tab) == before
    tab.click(button)
  }

  tab.reload()
  expect log_as_seen(tab) == before
}

test "Undo doesn't bring the made-up rider's plans into a real log" {
  set_time_limit(120s)
  tab = open_still()
  imagine(tab, "80", "2030-01-01")
  tab.click("Remove 80 mi on 1 Jan 2030")
  build_log(tab, small_log)
  if tab.is_visible("Undo") { tab.click("Undo") }
  expect text_of(tab, "#imagined strong") == ""
}

test "whichever tab changes the log, Undo works just if it's still the same rider's" {
  set_time_limit(240s)
  (is_sample, keeps_rider) = each((true, false), (false, false), (false, true))
  tab = if is_sample { open_still() } else { open_with(small_log) }
  editing = if each(true, false) { tab } else { open_still() }
  imagine(tab, "80", "2030-01-01")
  tab.click("Remove 80 mi on 1 Jan 2030")
  if is_sample or keeps_rider { build_log(editing, "2024-05-18 40") } else { forget_log(editing) }
  if tab.is_visible("Undo") { tab.click("Undo") }
  expect tab.count(css("#imagined li")) == Int(keeps_rider)
}

// Opens the page just before the midnight that begins this day of March 2027, and waits past it.
fn open_overnight(day: Int) -> BrowserTab {
  midnight = Date { year: 2027, month: 3, day }.start_of_day()
  _ = tasks.sleep(midnight - 10s - Clock.now())
  tab = open_with(small_log)
  tab.set_frame_rate(1)
  wait(20s)
  tab
}

test "a page that's left open doesn't imagine a ride on a Saturday that has come" {
  set_time_limit(120s)
  tab = open_overnight(6)
  tab.click("Imagine those 2 days")
  expect tab.texts(css("#imagined strong")) == ["5 mi on 20 Mar 2027", "5 mi on 13 Mar 2027"]
}

test "on any morning, each way of imagining a ride takes the next Saturday that's free" {
  set_time_limit(240s)
  day = each(2..=8)
  tab = open_overnight(day)
  tab.type("Distance", "9")
  tab.click("Add")
  tab.click("Imagine that day")

  first = if day < 6 { 6 } else { 13 }
  expect tab.texts(css("#imagined strong"))
    == ["5 mi on {first + 7} Mar 2027", "9 mi on {first} Mar 2027"]
}

test "a plan that's been ridden goes, and Undo brings back just that" {
  set_time_limit(120s)
  tab = open_with("2024-05-18 30\n2024-05-19 2")
  imagine(tab, "69", "2024-05-25")
  imagine(tab, "5", "2024-05-19")
  imagine(tab, "40", "2024-06-01")
  log = "2024-05-18 30\n2024-05-19 2\n2024-05-25 61"
  build_log(tab, log)
  others = "40 mi on 1 Jun 2024 | 5 mi on 19 May 2024"
  expect text_of(tab, "#imagined strong") == others
  expect tab.is_visible("Removed 1 imagined ride, since you’ve logged that day.")

  built = log_as_seen(tab)
  tab.click("Undo")
  expect text_of(tab, "#imagined strong") == "69 mi on 25 May 2024 | {others}"
  expect text_of(tab, "#totals") == "93 mi in 3 days of riding" and log_as_seen(tab) == built

  build_log(tab, log)
  expect tab.count(css("#imagined li")) == 3 and not tab.is_visible("Undo")
}

test "whatever an edit does, just the dates that gain a ride lose their plans" {
  set_time_limit(240s)
  tab = open_with("2024-06-01 1")
  var rng = random.new(1), counts = [0; 4], removals = 0
  plans = List.filled_by(6, at => ride("2024-05-1{at % 4}", F64(at % 2 + 5)))
  for _ in 0..8 {
    // A date's rides may grow longer or shorter, and more or fewer.
    var log = "2024-06-01 1", gainers = List<Int>()
    for day in 0..4 {
      count = rng.below(3)
      for _ in 0..count { log.add("\n2024-05-1{day} {1 + rng.below(9)}") }
      if count > counts[day] { gainers.push(10 + day) }
      counts[day] = count
    }

    tab.store(:local, "imagined", json.encode(plans))
    build_log(tab, log)
    kept = plans.filter(planned => not gainers.has(planned.date.day))
    expect tab.stored(:local, "imagined") == json.encode(kept)
    expect tab.is_visible("Undo") == (kept != plans)
    if kept == plans { continue }

    removals += 1
    saved_log = tab.stored(:local, "log")
    expect tab.screen().contains("Removed {plans.size - kept.size} imagined ride")
    tab.click("Undo")
    gone = plans.filter(planned => gainers.has(planned.date.day))
    expect tab.stored(:local, "imagined") == json.encode(kept + gone)
    expect tab.stored(:local, "log") == saved_log
  }

  expect removals >= 4
}

test "the Undo for ridden plans brings back all of them, unless the log has been forgotten" {
  set_time_limit(120s)
  tab = open_with("2024-05-18 30")
  imagine(tab, "7", "2024-05-25")
  imagine(tab, "8", "2024-05-26")
  build_log(tab, "2024-05-25 1\n2024-05-26 1")
  expect tab.is_visible("Removed 2 imagined rides, since you’ve logged those days.")
  forgets = each(false, true)
  if forgets { forget_log(tab) }

  if tab.is_visible("Undo") { tab.click("Undo") }
  expect text_of(tab, "#imagined strong")
    == if forgets { "" } else { "8 mi on 26 May 2024 | 7 mi on 25 May 2024" }
}
