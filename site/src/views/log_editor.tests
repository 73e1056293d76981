import json
import random
import test_tabs { css }
import ../helpers {
  build_again, build_log, open_editor, open_file, open_still, open_with, paste_log, small_log,
  text_of,
}
import ../reading/dates { DateOrder }
import ../rules/distance { Unit }

with test_tabs

test "a pasted log replaces the sample, in every tab and after a reload" {
  set_time_limit(120s)
  other = open_still()
  tab = open_with(small_log)
  expect text_of(tab, "#side, #totals") == "4 | 33.49 mi in 6 days of riding"
  expect text_of(other, "#side") == "4"
  tab.reload()
  expect text_of(tab, "#side") == "4"
  tab.click("Edit your log")
  expect tab.value("Rides") == small_log
}

test "Escape keeps a half-written log, and Cancel drops it" {
  set_time_limit(120s)
  tab = open_with(small_log)
  paste_log(tab, "2024-05-18 40")
  tab.press("escape")
  expect text_of(tab, "#side") == "4"
  tab.click("Edit your log")
  expect tab.value("Rides") == "2024-05-18 40"
  tab.click("Cancel")
  tab.click("Edit your log")
  expect tab.value("Rides") == small_log
}

test "a log is only forgotten once the rider confirms it" {
  set_time_limit(120s)
  tab = open_with(small_log)
  tab.click("Edit your log")
  tab.click("Forget my log")
  tab.click("Keep it")
  expect text_of(tab, "#side") == "4"
  tab.click("Forget my log")
  tab.click("Forget it")
  tab.reload()
  expect text_of(tab, "#side") == "68"
}

test "an editor that was left open doesn't undo what another tab has added" {
  set_time_limit(120s)
  tab = open_with("2024-05-18 40")
  other = open_still()
  tab.click("Edit your log")
  build_log(other, "2024-05-18 40\n2024-05-19 50")
  tab.click("Build my staircase")
  expect text_of(other, "#totals") == "90 mi in 2 days of riding"
}

test "however two tabs take turns at editing, a ride that was saved stays saved" {
  set_time_limit(240s)
  tabs = [open_with("2024-05-18 1"), open_still()]
  var rng = random.new(each(1, 2)), saved: List<Text> = ["2024-05-18 1"]
  for step in 2..40 {
    tab = tabs[rng.below(2)]
    if tab.count(css("textarea")) == 0 { tab.click("Edit your log") }
    match rng.below(5) {
      0 | 1 => tab.type("Rides", "{tab.value("Rides")}\n2024-05-18 {step}")
      2 => tab.press_in("Rides", "escape")
      else => if tab.is_disabled("Build my staircase") {
        tab.click("Use that version")
      } else {
        saved.extend(tab.value("Rides").lines().map(line => Text(line)))
        tab.click("Build my staircase")
      }
    }

    stored = tab.stored(:local, "log") else ""
    expect saved.all(line => stored.contains("{line}\\n") or stored.contains("{line}\""))
  }

  expect Set.of(saved).size > 3
}

test "a draft can replace what another tab has saved, once the rider says so" {
  set_time_limit(120s)
  tab = open_with("2024-05-18 40")
  paste_log(tab, "2024-05-18 45")
  tab.store(:local, "log", `{"text":"2024-05-19 50","unit":"miles","order":"day_first"}`)
  expect tab.value("Rides") == "2024-05-18 45" and tab.is_disabled("Build my staircase")
  tab.click("Keep this one")
  tab.click("Build my staircase")
  expect text_of(tab, "#totals") == "45 mi in 1 day of riding"
}

test "opening the editor and building again changes nothing that's saved" {
  set_time_limit(120s)
  tab = open_still()
  for dates in ["2024-04-03", "03/04/2024", "25/04/2024", "04/25/2024"] {
    for unit in Unit.all {
      for order in DateOrder.all {
        saved = json.encode(RideLog { text: "03/04/2024 40\n{dates} 1", unit, order })
        tab.store(:local, "log", saved)
        build_again(tab)
        expect tab.stored(:local, "log") == saved
      }
    }
  }
}

test "a reload doesn't lose a half-written log without asking" {
  set_time_limit(120s)
  tab = open_still()
  paste_log(tab, "2024-05-18 40")
  tab.reload()
  expect tab.browser_messages() == ["Leave site?"]
}

type Mishap = escape | reload | wrong_file

test "no two mishaps lose a draft without asking, and nothing is asked once it's built" {
  set_time_limit(240s)
  tab = if each(true, false) { open_still() } else { open_with(small_log) }
  open_editor(tab)
  tab.type("Rides", "2024-05-18 40")
  for first in Mishap.all {
    for second in Mishap.all {
      for mishap in [first, second] {
        is_editing = tab.count(css("textarea")) == 1
        match mishap {
          :escape => if is_editing { tab.press_in("Rides", "escape") }
          :reload => {
            // A test's tab always agrees to leave, so the draft has to be typed again.
            asked = tab.browser_messages().size
            tab.reload()
            expect tab.browser_messages()[asked..] == ["Leave site?"]
            open_editor(tab)
            tab.type("Rides", "2024-05-18 40")
          }
          :wrong_file => if is_editing {
            open_file(tab, "2020-01-01 9")
            if tab.is_visible("Undo") { tab.click("Undo") }
          }
        }
      }

      if tab.count(css("textarea")) == 0 { open_editor(tab) }
      expect tab.value("Rides") == "2024-05-18 40"
    }
  }

  tab.click("Build my staircase")
  warnings = tab.browser_messages()
  tab.reload()
  expect tab.browser_messages() == warnings
}
