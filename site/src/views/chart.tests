import test_tabs
import ../helpers { bars_in, number_of, on_axis, open_with, small_log }

with test_tabs

test "the bars descend, and the square stands beneath those that qualify" {
  tab = open_with(small_log)
  expect bars_in(tab, "#long-days") == [(0.0, 9.0), (1.0, 7.5), (2.0, 6.0), (3.0, 5.0), (4.0, 4.0)]
  expect bars_in(tab, "#short-days") == [(5.0, 2.0)]
  for length in ["width", "height"] {
    expect on_axis(tab, number_of(tab, "#square", length)) == 4.0
  }
}

test "a log with no whole mile has no square" {
  tab = open_with("2024-05-18 {each("0", "0.99")}")
  expect number_of(tab, "#square", "width") == 0.0 and bars_in(tab, "#long-days") == []
}
