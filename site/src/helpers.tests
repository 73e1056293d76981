import json
import page { Rect }
import test_tabs { BrowserTab, css, open_blank_tab, role }
import ./reading/exports { garmin_heading }
import ./reading/log { RideLog }

// Its days are 9, 7.5, 6, 4.999, 4 and 2 miles long, so its square is 4. The 6 miles are two rides,
// and the square would be 3 if they weren't added up.
pub const small_log = """
  2024-03-02 4
  2024-06-01 7.5
  2025-02-01 3.5
  2024-09-07 2
  2025-02-01 2.5
  2025-07-05 4.999
  2026-04-04 9
  """

// Its square is 4, or 2 without the indoor rides. One of them shares its date with an outdoor ride.
pub const indoor_log = """
  {garmin_heading}
  Road Cycling,2024-05-18,Out,10
  Road Cycling,2024-05-19,Out,10
  Road Cycling,2024-05-20,Out,2
  Indoor Cycling,2024-05-20,Turbo,8
  Virtual Cycling,2025-01-04,Zwift,10
  """

// Opens the page with its animations off.
pub fn open_still(zone: Str = "UTC", language: Str = "en-US") -> BrowserTab {
  tab = open_blank_tab()
  tab.set_language(language)
  tab.set_time_zone(zone)
  tab.set_reduced_motion(true)
  tab.visit("/")
  tab
}

pub fn open_with(log: Str) -> BrowserTab {
  tab = open_still()
  build_log(tab, log)
  tab
}

// Its button is "Paste your log" or "Edit your log".
pub fn open_editor(tab: BrowserTab) { tab.click(css("header > .row > button")) }

pub fn paste_log(tab: BrowserTab, log: Str) {
  open_editor(tab)
  tab.type("Rides", log)
}

pub fn build_log(tab: BrowserTab, log: Str) {
  paste_log(tab, log)
  tab.click("Build my staircase")
}

// Builds the saved log with no change.
pub fn build_again(tab: BrowserTab) {
  tab.click("Edit your log")
  tab.click("Build my staircase")
}

pub fn forget_log(tab: BrowserTab) {
  for button in ["Edit your log", "Forget my log", "Forget it"] { tab.click(button) }
}

// Drops a file on the dialog that's open.
pub fn open_file(tab: BrowserTab, text: Str, name: Str = "rides.txt") {
  tab.add_file(name, if name.ends_with(".csv") { "text/csv" } else { "text/plain" }, text.bytes)
  tab.drop_files("Rides", [name])
}

// Stores a log as another tab would.
pub fn store_log(tab: BrowserTab, log: RideLog, is_heard: Bool = true) {
  tab.store(:local, "log", json.encode(log), is_heard: is_heard)
}

pub fn log_a_ride(tab: BrowserTab, distance: Str, date: Str? = none) {
  tab.click("Log a ride")
  tab.type("Distance ridden", distance)
  if date is some(day) { tab.type("Date ridden", day) }
  tab.click("Save to my log")
}

pub fn paste_more(tab: BrowserTab, text: Str) {
  tab.click("Add rides")
  tab.type("Rides", text)
}

pub fn imagine(tab: BrowserTab, distance: Str, date: Str) {
  tab.type("Distance", distance)
  tab.type("Date (optional)", date)
  tab.click("Add")
}

// The headline has to say this now, after a reload, and after building with no change.
pub fn expect_to_last(tab: BrowserTab, headline: Str) {
  shown = "#side, #totals, #unread"
  expect text_of(tab, shown) == headline
  tab.reload()
  expect text_of(tab, shown) == headline
  saved = tab.stored(:local, "log")
  build_again(tab)
  expect text_of(tab, shown) == headline and tab.stored(:local, "log") == saved
}

// Each ends in the button that dismisses it.
pub fn notices(tab: BrowserTab) -> Text { text_of(tab, ".toast").replace(" ×", "") }

pub fn text_of(tab: BrowserTab, selector: Str) -> Text { tab.texts(css(selector)).join(" | ") }

pub fn number_of(tab: BrowserTab, selector: Str, attribute: Str) -> F64 {
  tab.attribute(css(selector), attribute)?.to_float() else panic("that isn't a number")
}

// Reads a length on the chart against its distance axis, as a person would, to a tenth.
pub fn on_axis(tab: BrowserTab, pixels: F64) -> F64 {
  step = tab.texts(css("#distance-axis text"))[1].to_float() else panic("the axis has no number")
  apart = number_of(tab, "#distance-axis line:nth-of-type(1)", "y1")
    - number_of(tab, "#distance-axis line:nth-of-type(2)", "y1")
  (pixels * step / apart * 10.0).round() / 10.0
}

// The boxes that a path is made of.
pub fn boxes_in(tab: BrowserTab, selector: Str) -> List<Rect> {
  path = tab.attribute(css(selector), "d") else ""
  spaced = path.bytes.map(byte => if byte is '0'..='9' | '.' | '-' { byte } else { ' ' })
  numbers = spaced.utf8_lossy().split(' ').list().filter_map(word => word.to_float())
  numbers.chunks(5).map(box => Rect { x: box[0], y: box[1], width: box[2], height: box[3] })
}

// Each box in one of the chart's paths, as the number of days to its left and its own length.
pub fn bars_in(tab: BrowserTab, selector: Str) -> List<(F64, F64)> {
  boxes_in(tab, selector).map(box => (on_axis(tab, box.x), on_axis(tab, box.height)))
}

pub fn rows_of(tab: BrowserTab, selector: Str) -> List<Text> {
  columns = tab.count(css("{selector} thead th"))
  cells = tab.texts(css("{selector} tbody td")).filter(cell => not cell.is_empty())
  cells.chunks(columns).map(row => row.join(", "))
}

pub fn days_in(tab: BrowserTab) -> List<Text> {
  tab.click(role(:tab, "Days"))
  rows_of(tab, "#figures")
}
