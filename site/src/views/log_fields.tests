import random
import test_tabs { BrowserTab, css }
import time
import ../helpers { log_a_ride, open_file, open_still, open_with, paste_log, text_of }

with test_tabs

const logged = "2024-05-01 7"
const wrong_file = "2020-01-01 9"

// `start` is the text that the dialog opens with.
table Form | opens: Str      | confirms: Str        | start: Str {
  editor   | "Edit your log" | "Build my staircase" | logged
  adder    | "Add rides"     | "Add to my log"      | ""
}

fn Form.typed(self) -> Text { "{@start}\n2024-05-18 40".trim() }

fn Form.open_wrong_file(self) -> BrowserTab {
  tab = open_with(logged)
  tab.click(@opens)
  tab.type("Rides", @typed())
  open_file(tab, wrong_file)
  tab
}

test "Undo brings her text back while the dialog is closed, or once it's reopened" {
  set_time_limit(240s)
  form = each(Form.editor, Form.adder)
  tab = form.open_wrong_file()
  tab.press_in("Rides", "escape")
  for button in each(["Undo", form.opens], [form.opens, "Undo"]) { tab.click(button) }
  expect tab.value("Rides") == form.typed()
}

test "Undo is no longer offered once she builds, adds or cancels" {
  set_time_limit(240s)
  form = each(Form.editor, Form.adder)
  tab = form.open_wrong_file()
  expect tab.is_visible("Undo")
  tab.click(each(form.confirms, "Cancel"))
  expect not tab.is_visible("Undo")
}

test "whatever she does meanwhile, each Undo on offer brings back what its file replaced" {
  set_time_limit(240s)
  form = each(Form.editor, Form.adder)
  tab = open_with(logged)
  tab.click(form.opens)

  // `start` follows the saved log, and `replaced` has a text for each Undo, oldest first.
  var rng = random.new(5), start = Text(form.start), text = Text(form.start)
  var replaced = List<Text>(), undone = 0
  for day in 1..=50 {
    line = "{time.Date.from_day_number(19_000 + day)} 9"
    var is_closed = false
    match rng.below(10) {
      0 | 1 => {
        text = "{text}\n{line}"
        tab.type("Rides", text)
      }
      2..=5 if replaced.size < 3 => {
        if not text.is_empty() { replaced.push(text) }
        text = if rng.chance(0.3) { start } else { line }
        open_file(tab, text, name: "{day}.txt")
      }
      6 => {
        is_confirmed = rng.chance(0.5) and tab.is_enabled(form.confirms)
        tab.click(if is_confirmed { form.confirms } else { "Cancel" })
        if is_confirmed and form == :editor { start = text }
        (text, replaced, is_closed) = (start, [], true)
      }
      else => {
        tab.press_in("Rides", "escape")
        is_closed = true
      }
    }

    if is_closed and rng.chance(0.4) {
      tab.click(form.opens)
      is_closed = false
    }

    // Taking a file back also takes back those that were opened over it.
    if not replaced.is_empty() and rng.chance(0.4) {
      at = rng.below(replaced.size)
      tab.click(
        css(".toast:nth-last-child({at + 1} of :has(button ~ button)) button", text: "Undo")
      )
      text = replaced[at]
      replaced.truncate(at)
      undone += 1
    }

    if is_closed { tab.click(form.opens) }
    expect tab.value("Rides") == text and tab.count(css("button", text: "Undo")) == replaced.size
  }

  expect undone > 5
}

test "a text that Undo brings back doesn't replace a newer log without asking" {
  set_time_limit(120s)
  tab = Form.editor.open_wrong_file()
  tab.press_in("Rides", "escape")
  log_a_ride(tab, "20", date: "2024-05-19")
  for button in ["Edit your log", "Use that version", "Undo"] { tab.click(button) }
  expect tab.value("Rides") == Form.editor.typed() and tab.is_disabled("Build my staircase")
}

test "Undo brings back the order of dates that she chose, and a file doesn't inherit it" {
  set_time_limit(120s)
  tab = open_still()
  tab.click(each("Paste your log", "Add rides"))
  tab.type("Rides", "03/04/2024 30")
  tab.type("Dates are written", "Day, then month")
  open_file(tab, "05/06/2024 20")
  expect text_of(tab, "#found").ends_with("20 mi, on 6 May 2024.")
  tab.click("Undo")
  expect text_of(tab, "#found").ends_with("30 mi, on 3 Apr 2024.")
}

test "the rider can say how her log is written" {
  set_time_limit(120s)
  tab = open_still()
  paste_log(tab, "2024-04-03 40")
  expect not tab.is_visible("Dates are written")
  tab.type("Rides", "03/04/2024 40")
  tab.type("Dates are written", "Day, then month")
  tab.type("Bare numbers are in", "kilometers")
  tab.click("Build my staircase")
  expect text_of(tab, "#totals") == "40 km in 1 day of riding"
  tab.click("Edit your log")
  expect text_of(tab, "#found").ends_with("40 km, on 3 Apr 2024.")
}

test "a file can be dropped in, and one that isn't text changes nothing" {
  set_time_limit(120s)
  tab = open_still()
  tab.click("Paste your log")
  open_file(tab, "Date,Sport,Miles\n2024-05-18,Ride,40\n2024-05-19,Run,50", name: "a.csv")
  tab.add_file("a.fit", "application/octet-stream", [255, 254, 255])
  tab.drop_files("Rides", ["a.fit"])
  expect tab.is_visible("That file isn’t UTF-8 text. Try saving it as CSV.")
  expect text_of(tab, "#found")
    == "Found 1 ride on 1 day. The longest day is 40 mi, on 18 May 2024. "
      + "Left out 1 activity from other sports."
}

test "a file that replaces what was typed can be undone" {
  set_time_limit(120s)
  tab = open_still()
  paste_log(tab, "2024-05-18 40")
  open_file(tab, "2020-01-01 9")
  expect tab.value("Rides") == "2020-01-01 9" and tab.is_visible("Undo")
  tab.click("Undo")
  expect tab.value("Rides") == "2024-05-18 40"
}
