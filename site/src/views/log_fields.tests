import test_tabs { BrowserTab }
import ../helpers { open_with }

with test_tabs

const logged = "2024-05-01 7"
const wrong_file = "2020-01-01 9"

// `start` is the text that the dialog opens with.
table Form | opens: Str      | confirms: Str        | start: Str {
  editor   | "Edit your log" | "Build my staircase" | logged
  adder    | "Add rides"     | "Add to my log"      | ""
}

fn Form.typed(self) -> Text { "{@start}\n2024-05-18 40".trim() }

fn open_file(tab: BrowserTab, name: Str, text: Str) {
  tab.add_file(name, "text/plain", text.bytes)
  tab.drop_files("Rides", [name])
}

fn Form.open_wrong_file(self) -> BrowserTab {
  tab = open_with(logged)
  tab.click(@opens)
  tab.type("Rides", @typed())
  open_file(tab, "a.txt", wrong_file)
  tab
}

test "Undo brings her text back while the dialog is closed, or once it's reopened" {
  set_time_limit(240s)
  form = each(Form.editor, Form.adder)
  tab = form.open_wrong_file()
  tab.press_in("Rides", "escape")
  for button in each(["Undo", form.opens], [form.opens, "Undo"]) { tab.click(button) }
  expect tab.value("Rides") == form.typed()
}

test "Undo is no longer offered once she builds, adds or cancels" {
  set_time_limit(240s)
  form = each(Form.editor, Form.adder)
  tab = form.open_wrong_file()
  expect tab.is_visible("Undo")
  tab.click(each(form.confirms, "Cancel"))
  expect not tab.is_visible("Undo")
}
