import test_tabs { css, open_tab }
import time { Date }
import ./helpers { open_still, open_with, small_log, text_of }

with test_tabs

test "the page opens on the sample's number, in either unit" {
  set_time_limit(120s)
  tab = open_tab("/")
  expect tab.texts(css("#side, #meaning")) == ["68", "68 days of at least 68 miles"]
  tab.click("km")
  expect tab.texts(css("#side, #meaning")) == ["97", "97 days of at least 97 kilometers"]
}

test "thirty years of riding every day are counted exactly" {
  set_time_limit(120s)

  // Each length from 1 to 110 miles comes up 100 times, so 200 days reach 109 and 100 reach 110.
  lines = List.filled_by(11_000, i => "{Date.from_day_number(9000 + i)} {i * 7 % 110 + 1}")
  tab = open_still()
  tab.add_file("rides.txt", "text/plain", lines.join("\n").bytes)
  tab.click("Paste your log")
  tab.drop_files("Rides", ["rides.txt"])
  tab.click("Build my staircase")
  expect text_of(tab, "#side, #needed") == "109 | 10 more days of at least 110 miles"
}

test "the most extreme dates and distances can be drawn in every arrangement" {
  set_time_limit(120s)
  tab = open_with("9999-12-31 5000\n0001-01-01 0\n2024-02-29 0.000001")
  for stop in ["By date", "Longest first", "The square"] { tab.click(stop) }
  tab.type("Target", "5000")
  expect text_of(tab, "#side, #needed") == "1 | 4,999 more days of at least 5,000 miles"
  tab.type("Replay date", "0")
  expect text_of(tab, "#side, #story") == "0 | There’s no square yet."
}

test "a saved log that no longer has any rides still gives a page" {
  set_time_limit(120s)
  tab = open_still()
  tab.store(:local, "log", `{"text":"","unit":"miles","order":"day_first"}`)
  expect text_of(tab, "#side, #needed") == "0 | 1 more day of at least 1 mile"
}

test "the page fits a phone" {
  set_time_limit(120s)
  tab = open_still()
  tab.resize(360, 740)
  tab.click("Imagine those 4 days")
  tab.click("Larger target")
  expect not tab.overflows_horizontally(css("html"))
}

test "random use doesn't break the page" {
  set_time_limit(120s)
  tab = if each(true, false) { open_still() } else { open_with(small_log) }
  tab.set_frame_rate(4)
  tab.run_random_steps(60)
}
