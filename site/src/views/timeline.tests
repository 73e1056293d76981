import test_tabs
import ../helpers { boxes_in, number_of, on_axis, open_with, small_log, text_of }

with test_tabs

test "the timeline has a step on each day that the square grew" {
  set_time_limit(120s)
  tab = open_with(small_log)
  layers = boxes_in(tab, "#growth .ridden")

  // The log covers 764 days. The square grew on its first, 1 June 2024, 1 February and 5 July 2025.
  expect layers.map(box => (box.x / layers[0].width * 764.0).round()) == [0.0, 91.0, 336.0, 490.0]
  expect text_of(tab, "#story")
    == "Reaching 2 took 11.5 mi of riding. Going on to 4 took 12.99 mi more."
}

test "the square has a ring for each year that added to it" {
  set_time_limit(120s)
  tab = open_with(small_log)
  expect text_of(tab, "#rings text") == "2025 | 2024"
  expect on_axis(tab, number_of(tab, "#rings rect:last-of-type", "width")) == 2.0
}
