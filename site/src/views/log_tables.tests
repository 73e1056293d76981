import test_tabs { role }
import ../helpers { open_with, rows_of, small_log, text_of }

with test_tabs

test "the years and the days are listed as they were ridden, whatever is imagined" {
  set_time_limit(120s)
  tab = open_with(small_log)
  tab.click("Imagine those 2 days")
  expect rows_of(tab, "#figures")
    == ["2026, 1, 9 mi, +0 to 4", "2025, 2, 10.99 mi, +2 to 4", "2024, 3, 13.5 mi, +2 to 2"]

  tab.click(role(:tab, "Days"))
  expect rows_of(tab, "#figures") == [
    "1, 4 Apr 2026, 9 mi",
    "2, 1 Jun 2024, 7.5 mi",
    "3, 1 Feb 2025, 6 mi",
    "4, 5 Jul 2025, 4.99 mi",
    "5, 2 Mar 2024, 4 mi",
    "6, 7 Sep 2024, 2 mi",
  ]

  expect text_of(tab, "#figures .in-square") == "1 | 2 | 3 | 4"
}
