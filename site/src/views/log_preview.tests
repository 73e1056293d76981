import test_tabs { css }
import ../helpers { days_in, open_file, open_still, open_with, paste_log, text_of }

with test_tabs

test "the preview says what was found, and which lines weren't read" {
  set_time_limit(120s)
  tab = open_still()
  paste_log(tab, "last Tuesday 40")
  expect text_of(tab, "#found") == "No rides were found." and tab.is_disabled("Build my staircase")
  tab.type("Rides", "2024-05-18 40\n\n2024-05-19 45 min\n2024-05-18 22.5\n2024-05-20 50")
  expect text_of(tab, "#found")
    == "Found 3 rides on 2 days. The longest day is 62.5 mi, on 18 May 2024."
  expect text_of(tab, "#skipped li")
    == "Line 3: 2024-05-19 45 min Write mi or km after the distance."
}

test "the preview quotes the right line of a file from an old Mac" {
  set_time_limit(120s)
  tab = open_still()
  tab.click("Paste your log")
  open_file(tab, "2024-05-18,40,wet\r2024-05-19,far\r2024-05-20,50")
  expect text_of(tab, "#found").starts_with("Found 2 rides")
  expect text_of(tab, "#skipped code") == "2024-05-19,far"
}

test "the first 50 unread lines are listed, and the rest are counted" {
  set_time_limit(120s)
  tab = open_still()
  tab.click("Paste your log")
  open_file(tab, "2024-05-18 40\n{"rest day\n".repeat(52)}")
  listed = tab.texts(css("#skipped li"))
  expect text_of(tab, "#skipped strong") == "52 lines couldn’t be read, and won’t count"
  expect listed.size == 51 and listed[49].starts_with("Line 51:") and listed[50] == "And 2 more."
}

test "a rest day isn't a day of riding, nor a line that can't be read" {
  set_time_limit(120s)
  tab = open_still()
  tab.click("Paste your log")
  tab.type(
    "Rides",
    "Date,Miles\n2024-05-18,30\n2024-05-19,0\n2024-05-20,0.00\n2024-05-21,0.001\n2024-05-22,",
  )
  expect text_of(tab, "#found")
    == "Found 2 rides on 2 days. The longest day is 30 mi, on 18 May 2024. "
      + "Left out 2 lines of no distance."
  expect text_of(tab, "#skipped li")
    == "Line 6: 2024-05-22, Give a distance, such as 42.5 or 68 km."

  tab.click("Build my staircase")
  expect text_of(tab, "#totals, #unread")
    == "30 mi in 2 days of riding | 1 line couldn’t be read. Edit your log to see why."
  expect days_in(tab) == ["1, 18 May 2024, 30 mi", "2, 21 May 2024, under 0.01 mi"]
}

test "rides that were submitted on one day count on their own, or are reported if that's unclear" {
  set_time_limit(120s)
  rows = ["18", "19", "20"].map(day => "2024-06-01,2024-05-{day},Road Cycling,30").join("\n")
  tab = open_with("Date Submitted,Workout Date,Activity Type,Distance (mi)\n{rows}")
  expect text_of(tab, "#side, #totals, #unread") == "3 | 90 mi in 3 days of riding"

  tab.click("Edit your log")
  for dates in ["Date added,Date done", "Date,Ride Date"] {
    tab.type("Rides", "{dates},Activity Type,Distance (mi)\n{rows}")
    expect text_of(tab, "#found") == "No rides were found."
    expect tab.texts(css("#skipped li")) == List.filled_by(3, at => {
      "Line {at + 2}: {rows.lines()[at]} It isn’t clear which column is the ride’s date. "
        + "Head just that one Date."
    })
  }

  tab.type("Rides", "Start Date,End Date,Miles\n2024-05-18,2024-05-19,30")
  expect text_of(tab, "#found").ends_with("30 mi, on 18 May 2024.")
}

test "the rows below a rest day are told which line was taken for a heading" {
  set_time_limit(120s)
  top = "Date,Miles,Minutes,Notes\n2024-05-17,30,120,fine"
  rest = "2024-05-19,40,150,fine\n2024-05-20,50,200,fine"
  reason = "Line 3 was taken for a heading. Remove it if it isn’t one, "
    + "or else head the columns Date and Miles or Km."

  tab = open_still()
  paste_log(tab, "{top}\nrest day,,,rain\n{rest}")
  expect tab.texts(css("#skipped li"))[1..]
    == ["Line 4: 2024-05-19,40,150,fine {reason}", "Line 5: 2024-05-20,50,200,fine {reason}"]

  tab.type("Rides", "{top}\n{rest}")
  tab.click("Build my staircase")
  expect text_of(tab, "#side, #totals, #unread") == "3 | 120 mi in 3 days of riding"
}
