import json
import random
import test_tabs { BrowserTab, css, wait }
import ../helpers {
  build_again, build_log, forget_log, log_a_ride, open_editor, open_still, open_with, paste_more,
  store_log, text_of,
}
import ../reading/log { RideLog }

with test_tabs

const warning = "Your log isn’t saved, so its changes will be lost when you leave. "
  + "You can copy its text from the editor."

fn headline(tab: BrowserTab) -> Text { text_of(tab, "#side, #totals, .headline #unsaved") }

fn dismiss_all(tab: BrowserTab) {
  while tab.count(css(".toast")) > 0 { tab.click(css(".toast:first-of-type button:last-child")) }
  if tab.is_visible("Dismiss") { tab.click("Dismiss") }
}

test "the headline says that logged rides aren't saved, until they are" {
  set_time_limit(120s)
  tab = open_with("2024-05-18 10")
  tab.set_frame_rate(1)
  tab.set_storage_full(true)
  log_a_ride(tab, "20", date: "2024-05-19")
  dismiss_all(tab)
  log_a_ride(tab, "30", date: "2024-05-20")
  wait(1m)
  expect headline(tab) == "3 | 60 mi in 3 days of riding | {warning}"
  expect tab.count(css(".headline button")) == 0

  tab.set_storage_full(false)
  log_a_ride(tab, "40", date: "2024-05-21")
  expect headline(tab) == "4 | 100 mi in 4 days of riding"
  expect not tab.screen().contains("couldn't be saved")
  tab.reload()
  expect headline(tab) == "4 | 100 mi in 4 days of riding"
}

test "it says so after building and after Add rides, but only if storage is full" {
  set_time_limit(120s)
  (is_full, ending) = each((true, " | {warning}"), (false, ""))
  tab = open_still()
  tab.set_storage_full(is_full)
  build_log(tab, "2024-05-18 10")
  expect headline(tab) == "1 | 10 mi in 1 day of riding{ending}"
  paste_more(tab, "2024-05-19 20")
  tab.click("Add to my log")
  expect headline(tab) == "2 | 30 mi in 2 days of riding{ending}"
  tab.click("Edit your log")
  expect tab.value("Rides") == "2024-05-18 10\n2024-05-19 20 mi\n"
}

test "building with no change only warns of what's unsaved, and saves it once there's room" {
  set_time_limit(120s)
  tab = open_with("2024-05-18 10")
  tab.set_storage_full(true)
  build_again(tab)
  expect text_of(tab, "#unsaved") == ""
  log_a_ride(tab, "9", date: "2024-05-19")
  expect text_of(tab, "#unsaved") == warning

  tab.set_storage_full(false)
  build_again(tab)
  expect text_of(tab, "#unsaved") == ""
  tab.reload()
  expect text_of(tab, "#totals") == "19 mi in 2 days of riding"
}

test "the headline says so if the log couldn't be forgotten" {
  set_time_limit(120s)
  tab = open_with("2024-05-18 10")
  tab.set_storage_full(true)
  forget_log(tab)
  expect text_of(tab, "#unsaved").starts_with("Your log couldn’t be removed")
}

type Change = build | build_again | log_one | add_more | forget | from_another_tab | reload

fn Change.make(self, tab: BrowserTab, day: Int) {
  date = "2024-05-{day.zero_pad(2)}"
  has_log = tab.is_visible("Edit your log")
  match self {
    :build | :build_again => {
      open_editor(tab)
      if self == :build or not has_log { tab.type("Rides", "{tab.value("Rides")}\n{date} 9") }
      tab.click("Build my staircase")
    }
    :log_one => log_a_ride(tab, "9", date: date)
    :add_more => {
      paste_more(tab, "{date} 9")
      tab.click("Add to my log")
    }
    :forget => if has_log { forget_log(tab) }
    :from_another_tab => store_log(tab, RideLog { text: "{date} 9" })
    :reload => tab.reload()
  }
}

test "whatever changes the log, the headline warns just while storage has another" {
  set_time_limit(240s)
  tab = open_still()
  var rng = random.new(each(1, 2)), warnings = 0
  for day in 1..=28 {
    change = Change.all[rng.below(Change.all.size)]
    tab.set_storage_full(change != :from_another_tab and rng.chance(0.5))
    change.make(tab, day)
    dismiss_all(tab)

    is_warned = tab.count(css(".headline #unsaved")) == 1
    saved = json.decode<RideLog?>(tab.stored(:local, "log") else "null")
    open_editor(tab)
    expect is_warned == (tab.value("Rides") != (saved?.text else ""))
    tab.click("Cancel")
    warnings += Int(is_warned)
  }

  expect 5 < warnings < 23
}

test "adding to an unsaved log doesn't erase what another tab has saved since" {
  set_time_limit(120s)
  tab = open_with("2024-05-18 10")
  tab.set_storage_full(true)
  log_a_ride(tab, "20", date: "2024-05-19")
  tab.set_storage_full(false)
  other = open_still()
  log_a_ride(other, "30", date: "2024-05-20")
  log_a_ride(tab, "40", date: "2024-05-21")
  expect headline(tab) == "3 | 70 mi in 3 days of riding | {warning}"
  expect headline(other) == "2 | 40 mi in 2 days of riding"
}
