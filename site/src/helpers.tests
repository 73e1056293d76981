import test_tabs { BrowserTab, css, open_blank_tab, wait }

// Its days are 9, 7.5, 6, 4.999, 4 and 2 miles long, so its square is 4. The 6 miles are two rides,
// and the square would be 3 if they weren't added up.
pub const small_log = """
  2024-03-02 4
  2024-06-01 7.5
  2025-02-01 3.5
  2024-09-07 2
  2025-02-01 2.5
  2025-07-05 4.999
  2026-04-04 9
  """

// Opens the page, and lets it come to rest.
pub fn open_still() -> BrowserTab {
  tab = open_blank_tab()
  tab.set_frame_rate(4)
  tab.visit("/")
  wait(8s)
  tab
}

pub fn open_with(log: Str) -> BrowserTab {
  tab = open_still()
  tab.click("Paste your log")
  tab.type("Rides", log)
  tab.click("Build my staircase")
  wait(8s)
  tab
}

pub fn text_of(tab: BrowserTab, selector: Str) -> Text { tab.texts(css(selector)).join(" | ") }
