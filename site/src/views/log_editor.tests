import json
import random
import test_tabs { BrowserTab, css, open_blank_tab, role }
import ../helpers {
  build_again, build_log, open_editor, open_file, open_still, open_with, paste_log, rows_of,
  small_log, text_of,
}
import ../reading/dates { DateOrder }
import ../reading/exports { first_strava_row, second_strava_row, strava_heading }
import ../rules/distance { Unit }

with test_tabs

test "a pasted log replaces the sample, in every tab and after a reload" {
  set_time_limit(120s)
  other = open_still()
  tab = open_with(small_log)
  expect text_of(tab, "#side, #totals") == "4 | 33.49 mi in 6 days of riding"
  expect text_of(other, "#side") == "4"
  tab.reload()
  expect text_of(tab, "#side") == "4"
  tab.click("Edit your log")
  expect tab.value("Rides") == small_log
}

test "the preview says what was found, and which lines weren't read" {
  set_time_limit(120s)
  tab = open_still()
  paste_log(tab, "last Tuesday 40")
  expect text_of(tab, "#found") == "No rides were found." and tab.is_disabled("Build my staircase")
  tab.type("Rides", "2024-05-18 40\n\n2024-05-19 45 min\n2024-05-18 22.5\n2024-05-20 50")
  expect text_of(tab, "#found")
    == "Found 3 rides on 2 days. The longest day is 62.5 mi, on 18 May 2024."
  expect text_of(tab, "#skipped li")
    == "Line 3: 2024-05-19 45 min Write mi or km after the distance."
}

test "the rider can say how her log is written" {
  set_time_limit(120s)
  tab = open_still()
  paste_log(tab, "2024-04-03 40")
  expect not tab.is_visible("Dates are written")
  tab.type("Rides", "03/04/2024 40")
  tab.type("Dates are written", "Day, then month")
  tab.type("Bare numbers are in", "kilometers")
  tab.click("Build my staircase")
  expect text_of(tab, "#totals") == "40 km in 1 day of riding"
  tab.click("Edit your log")
  expect text_of(tab, "#found").ends_with("40 km, on 3 Apr 2024.")
}

test "a file can be dropped in, and one that isn't text changes nothing" {
  set_time_limit(120s)
  tab = open_still()
  tab.click("Paste your log")
  open_file(tab, "Date,Sport,Miles\n2024-05-18,Ride,40\n2024-05-19,Run,50", name: "a.csv")
  tab.add_file("a.fit", "application/octet-stream", [255, 254, 255])
  tab.drop_files("Rides", ["a.fit"])
  expect tab.is_visible("That file isn’t UTF-8 text. Try saving it as CSV.")
  expect text_of(tab, "#found")
    == "Found 1 ride on 1 day. The longest day is 40 mi, on 18 May 2024. "
      + "Left out 1 activity from other sports."
}

test "Escape keeps a half-written log, and Cancel drops it" {
  set_time_limit(120s)
  tab = open_with(small_log)
  paste_log(tab, "2024-05-18 40")
  tab.press("escape")
  expect text_of(tab, "#side") == "4"
  tab.click("Edit your log")
  expect tab.value("Rides") == "2024-05-18 40"
  tab.click("Cancel")
  tab.click("Edit your log")
  expect tab.value("Rides") == small_log
}

test "a log is only forgotten once the rider confirms it" {
  set_time_limit(120s)
  tab = open_with(small_log)
  tab.click("Edit your log")
  tab.click("Forget my log")
  tab.click("Keep it")
  expect text_of(tab, "#side") == "4"
  tab.click("Forget my log")
  tab.click("Forget it")
  tab.reload()
  expect text_of(tab, "#side") == "68"
}

test "a log is still shown if the browser has no room to save it" {
  set_time_limit(120s)
  tab = open_still()
  tab.set_storage_full(true)
  build_log(tab, small_log)
  expect text_of(tab, "#side") == "4"
}

test "the preview quotes the right line of a file from an old Mac" {
  set_time_limit(120s)
  tab = open_still()
  tab.click("Paste your log")
  open_file(tab, "2024-05-18,40,wet\r2024-05-19,far\r2024-05-20,50")
  expect text_of(tab, "#found").starts_with("Found 2 rides")
  expect text_of(tab, "#skipped code") == "2024-05-19,far"
}

test "the first 50 unread lines are listed, and the rest are counted" {
  set_time_limit(120s)
  tab = open_still()
  tab.click("Paste your log")
  open_file(tab, "2024-05-18 40\n{"rest day\n".repeat(52)}")
  listed = tab.texts(css("#skipped li"))
  expect text_of(tab, "#skipped strong") == "52 lines couldn’t be read, and won’t count"
  expect listed.size == 51 and listed[49].starts_with("Line 51:") and listed[50] == "And 2 more."
}

test "a date is read in the browser's order, unless the log shows the other" {
  set_time_limit(120s)
  (language, usual, other_log, other) =
    each(("en-US", "4 Mar", "25/04/2024 1", "3 Apr"), ("en-GB", "3 Apr", "04/25/2024 1", "4 Mar"))

  tab = open_blank_tab()
  tab.set_language(language)
  tab.visit("/")
  paste_log(tab, "03/04/2024 40")
  expect text_of(tab, "#found").ends_with("on {usual} 2024.")
  tab.type("Rides", "03/04/2024 40\n{other_log}")
  expect text_of(tab, "#found").ends_with("on {other} 2024.")
}

test "an editor that was left open doesn't undo what another tab has added" {
  set_time_limit(120s)
  tab = open_with("2024-05-18 40")
  other = open_still()
  tab.click("Edit your log")
  build_log(other, "2024-05-18 40\n2024-05-19 50")
  tab.click("Build my staircase")
  expect text_of(other, "#totals") == "90 mi in 2 days of riding"
}

test "however two tabs take turns at editing, a ride that was saved stays saved" {
  set_time_limit(240s)
  tabs = [open_with("2024-05-18 1"), open_still()]
  var rng = random.new(each(1, 2)), saved: List<Text> = ["2024-05-18 1"]
  for step in 2..40 {
    tab = tabs[rng.below(2)]
    if tab.count(css("textarea")) == 0 { tab.click("Edit your log") }
    match rng.below(5) {
      0 | 1 => tab.type("Rides", "{tab.value("Rides")}\n2024-05-18 {step}")
      2 => tab.press_in("Rides", "escape")
      else => if tab.is_disabled("Build my staircase") {
        tab.click("Use that version")
      } else {
        saved.extend(tab.value("Rides").lines().map(line => Text(line)))
        tab.click("Build my staircase")
      }
    }

    stored = tab.stored(:local, "log") else ""
    expect saved.all(line => stored.contains("{line}\\n") or stored.contains("{line}\""))
  }

  expect Set.of(saved).size > 3
}

test "a draft can replace what another tab has saved, once the rider says so" {
  set_time_limit(120s)
  tab = open_with("2024-05-18 40")
  paste_log(tab, "2024-05-18 45")
  tab.store(:local, "log", `{"text":"2024-05-19 50","unit":"miles","order":"day_first"}`)
  expect tab.value("Rides") == "2024-05-18 45" and tab.is_disabled("Build my staircase")
  tab.click("Keep this one")
  tab.click("Build my staircase")
  expect text_of(tab, "#totals") == "45 mi in 1 day of riding"
}

test "a date order that the rider has overruled stays overruled" {
  set_time_limit(120s)
  tab = open_with("03/04/2024 40\n25/04/2024 1")
  tab.click("Edit your log")
  tab.type("Dates are written", "Month, then day")
  if each(false, true) { tab.press("escape") } else { tab.click("Build my staircase") }
  tab.click("Edit your log")
  expect text_of(tab, "#found").ends_with("on 4 Mar 2024.")
}

test "opening the editor and building again changes nothing that's saved" {
  set_time_limit(120s)
  tab = open_still()
  for dates in ["2024-04-03", "03/04/2024", "25/04/2024", "04/25/2024"] {
    for unit in Unit.all {
      for order in DateOrder.all {
        saved = json.encode(RideLog { text: "03/04/2024 40\n{dates} 1", unit, order })
        tab.store(:local, "log", saved)
        build_again(tab)
        expect tab.stored(:local, "log") == saved
      }
    }
  }
}

test "a reload doesn't lose a half-written log without asking" {
  set_time_limit(120s)
  tab = open_still()
  paste_log(tab, "2024-05-18 40")
  tab.reload()
  expect tab.browser_messages() == ["Leave site?"]
}

test "a file that replaces what was typed can be undone" {
  set_time_limit(120s)
  tab = open_still()
  paste_log(tab, "2024-05-18 40")
  open_file(tab, "2020-01-01 9")
  expect tab.value("Rides") == "2020-01-01 9" and tab.is_visible("Undo")
  tab.click("Undo")
  expect tab.value("Rides") == "2024-05-18 40"
}

type Mishap = escape | reload | wrong_file

test "no two mishaps lose a draft without asking, and nothing is asked once it's built" {
  set_time_limit(240s)
  tab = if each(true, false) { open_still() } else { open_with(small_log) }
  open_editor(tab)
  tab.type("Rides", "2024-05-18 40")
  for first in Mishap.all {
    for second in Mishap.all {
      for mishap in [first, second] {
        is_editing = tab.count(css("textarea")) == 1
        match mishap {
          :escape => if is_editing { tab.press_in("Rides", "escape") }
          :reload => {
            // A test's tab always agrees to leave, so the draft has to be typed again.
            asked = tab.browser_messages().size
            tab.reload()
            expect tab.browser_messages()[asked..] == ["Leave site?"]
            open_editor(tab)
            tab.type("Rides", "2024-05-18 40")
          }
          :wrong_file => if is_editing {
            open_file(tab, "2020-01-01 9")
            if tab.is_visible("Undo") { tab.click("Undo") }
          }
        }
      }

      if tab.count(css("textarea")) == 0 { open_editor(tab) }
      expect tab.value("Rides") == "2024-05-18 40"
    }
  }

  tab.click("Build my staircase")
  warnings = tab.browser_messages()
  tab.reload()
  expect tab.browser_messages() == warnings
}

const weekend = "{strava_heading}\n{first_strava_row}\n{second_strava_row}"

fn paste_weekend(zone: Str) -> BrowserTab {
  tab = open_still(zone: zone)
  tab.click("km")
  paste_log(tab, weekend)
  tab
}

test "Strava's rides land on the days that the browser's zone had" {
  set_time_limit(120s)
  tab = paste_weekend("Australia/Sydney")
  tab.click("Build my staircase")
  expect text_of(tab, "#side, #totals") == "2 | 100 km in 2 days of riding"
  tab.click(role(:tab, "Days"))
  expect rows_of(tab, "#figures") == ["1, 19 May 2024, 60 km", "2, 18 May 2024, 40 km"]
}

test "a log keeps its zone wherever the browser is, until the rider chooses another" {
  set_time_limit(120s)
  home = paste_weekend("Australia/Sydney")
  expect home.value("Time zone") == "Australia/Sydney"
  home.click("Build my staircase")
  home.close()

  tab = open_still(zone: "Europe/London")
  expect text_of(tab, "#side, #totals") == "2 | 100 km in 2 days of riding"
  tab.click("Edit your log")
  expect tab.value("Time zone") == "Australia/Sydney"
  tab.type("Time zone", "lond")
  tab.click(role(:option, "Europe/London"))
  tab.click("Build my staircase")
  expect text_of(tab, "#side, #totals") == "1 | 100 km in 1 day of riding"
}

test "a zone that doesn't exist can't be used, even if the log has other rides" {
  set_time_limit(120s)
  tab = paste_weekend("Australia/Sydney")
  tab.type("Rides", "2024-05-01 9\n{weekend}")
  for name in ["Mars/Olympus", ""] {
    tab.type("Time zone", name)
    tab.press_in("Time zone", "enter")
    expect tab.is_disabled("Build my staircase") and tab.stored(:local, "log") is none
    expect text_of(tab, "#zone-hint") == "Type a large city, and pick its zone."
  }

  // Without Strava's rows the zone is neither shown nor saved, and doesn't stand in the way.
  tab.type("Rides", "2024-05-01 9")
  expect not tab.is_visible("Time zone")
  tab.click("Build my staircase")
  expect tab.stored(:local, "log")
    == json.encode(RideLog { text: "2024-05-01 9", unit: :kilometers, order: :month_first })
}

test "a log that was saved without a zone follows the browser's, until it's built" {
  set_time_limit(120s)
  saved = "\{\"text\":{json.encode(Text(weekend))},\"unit\":\"miles\",\"order\":\"day_first\"}"
  london = open_still(zone: "Europe/London")
  london.store(:local, "log", saved)
  expect text_of(london, "#side") == "1"
  london.close()

  // A browser's tabs share its zone, so these take turns.
  tab = open_still(zone: "Australia/Sydney")
  expect text_of(tab, "#side") == "2"

  // Showing the zone isn't an edit, so there's nothing to ask about.
  tab.click("Edit your log")
  expect tab.value("Time zone") == "Australia/Sydney"
  tab.reload()
  expect tab.browser_messages() == [] and tab.stored(:local, "log") == saved

  build_again(tab)
  tab.close()
  expect text_of(open_still(zone: "Europe/London"), "#side") == "2"
}

test "a change of zone is kept by Escape, and dropped by Cancel" {
  set_time_limit(120s)
  tab = paste_weekend("Australia/Sydney")
  tab.click("Build my staircase")
  tab.click("Edit your log")
  tab.type("Time zone", "Europe/London")
  tab.press_in("Rides", "escape")
  tab.click("Edit your log")
  expect tab.value("Time zone") == "Europe/London"
  tab.click("Cancel")
  tab.click("Edit your log")
  expect tab.value("Time zone") == "Australia/Sydney"
}

test "a rest day isn't a day of riding, nor a line that can't be read" {
  set_time_limit(120s)
  tab = open_still()
  tab.click("Paste your log")
  tab.type(
    "Rides",
    "Date,Miles\n2024-05-18,30\n2024-05-19,0\n2024-05-20,0.00\n2024-05-21,0.001\n2024-05-22,",
  )
  expect text_of(tab, "#found")
    == "Found 2 rides on 2 days. The longest day is 30 mi, on 18 May 2024. "
      + "Left out 2 lines of no distance."
  expect text_of(tab, "#skipped li")
    == "Line 6: 2024-05-22, Give a distance, such as 42.5 or 68 km."

  tab.click("Build my staircase")
  expect text_of(tab, "#totals, #unread")
    == "30 mi in 2 days of riding | 1 line couldn’t be read. Edit your log to see why."
  tab.click(role(:tab, "Days"))
  expect rows_of(tab, "#figures") == ["1, 18 May 2024, 30 mi", "2, 21 May 2024, under 0.01 mi"]
}

test "rides that were submitted on one day count on their own, or are reported if that's unclear" {
  set_time_limit(120s)
  rows = ["18", "19", "20"].map(day => "2024-06-01,2024-05-{day},Road Cycling,30").join("\n")
  tab = open_with("Date Submitted,Workout Date,Activity Type,Distance (mi)\n{rows}")
  expect text_of(tab, "#side, #totals, #unread") == "3 | 90 mi in 3 days of riding"

  tab.click("Edit your log")
  for dates in ["Date added,Date done", "Date,Ride Date"] {
    tab.type("Rides", "{dates},Activity Type,Distance (mi)\n{rows}")
    expect text_of(tab, "#found") == "No rides were found."
    expect tab.texts(css("#skipped li")) == List.filled_by(3, at => {
      "Line {at + 2}: {rows.lines()[at]} It isn’t clear which column is the ride’s date. "
        + "Head just that one Date."
    })
  }

  tab.type("Rides", "Start Date,End Date,Miles\n2024-05-18,2024-05-19,30")
  expect text_of(tab, "#found").ends_with("30 mi, on 18 May 2024.")
}

test "the rows below a rest day are told which line was taken for a heading" {
  set_time_limit(120s)
  top = "Date,Miles,Minutes,Notes\n2024-05-17,30,120,fine"
  rest = "2024-05-19,40,150,fine\n2024-05-20,50,200,fine"
  reason = "Line 3 was taken for a heading. Remove it if it isn’t one, "
    + "or else head the columns Date and Miles or Km."

  tab = open_still()
  paste_log(tab, "{top}\nrest day,,,rain\n{rest}")
  expect tab.texts(css("#skipped li"))[1..]
    == ["Line 4: 2024-05-19,40,150,fine {reason}", "Line 5: 2024-05-20,50,200,fine {reason}"]

  tab.type("Rides", "{top}\n{rest}")
  tab.click("Build my staircase")
  expect text_of(tab, "#side, #totals, #unread") == "3 | 120 mi in 3 days of riding"
}
