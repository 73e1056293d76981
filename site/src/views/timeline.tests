import test_tabs { css, wait }
import ../helpers {
  bars_in, boxes_in, build_log, number_of, on_axis, open_with, small_log, text_of,
}

with test_tabs

test "the timeline has a step on each day that the square grew" {
  set_time_limit(120s)
  tab = open_with(small_log)
  layers = boxes_in(tab, "#growth .ridden")

  // The log covers 764 days. The square grew on its first, 1 June 2024, 1 February and 5 July 2025.
  expect layers.map(box => (box.x / layers[0].width * 764.0).round()) == [0.0, 91.0, 336.0, 490.0]
  expect text_of(tab, "#story")
    == "Reaching 2 took 11.5 mi of riding. Going on to 4 took 12.99 mi more."
}

test "the square has a ring for each year that added to it" {
  set_time_limit(120s)
  tab = open_with(small_log)
  expect text_of(tab, "#rings text") == "2025 | 2024"
  expect on_axis(tab, number_of(tab, "#rings rect:last-of-type", "width")) == 2.0
}

test "a replayed date shows the log as it stood that evening, without what's imagined" {
  set_time_limit(120s)
  tab = open_with(small_log)
  tab.click("Imagine those 2 days")
  tab.type("Replay date", "335")
  expect text_of(tab, "#side, #totals") == "2 | 13.5 mi in 3 days of riding"
  tab.type("Replay date", "336")
  expect text_of(tab, "#side, #could-be, #then") == "3 | Feb 2025"
  expect text_of(tab, "#story") == "The step to 3, on 1 Feb 2025, took 8 mi in 2 days of riding."
  expect bars_in(tab, "#bars .long-days") == [(0.0, 7.5), (1.0, 6.0), (2.0, 4.0)]
  expect bars_in(tab, "#gaps") == [(3.0, 2.0)]
  expect on_axis(tab, number_of(tab, "#square", "width")) == 3.0
  tab.click("Back to now")
  expect text_of(tab, "#side, #could-be, #then") == "4 | 5 imagined"
}

test "the replay can be paused, and ends in the present" {
  set_time_limit(120s)
  tab = open_with(small_log)
  tab.set_frame_rate(5)
  tab.click("Replay the years")
  expect text_of(tab, "#side") == "1"
  wait(2s)
  tab.click("Pause")
  wait(10s)
  expect text_of(tab, "#side") == "2"
  tab.click("Go on")
  wait(1.6s)
  expect text_of(tab, "#side") == "3"
  wait(4s)
  expect text_of(tab, "#side") == "4" and tab.is_visible("Replay the years")
}

test "making a plan ends a replay" {
  set_time_limit(120s)
  tab = open_with(small_log)
  for button in ["Imagine those 2 days", "Larger target"] {
    tab.click("Replay the years")
    tab.click(button)
    expect text_of(tab, "#side") == "4"
  }
}

test "the story splits an odd square unevenly, and has nothing to say of the smallest" {
  set_time_limit(120s)
  tab = open_with("2024-01-01 9\n2024-01-02 0.5\n2024-01-03 4\n2024-01-04 3\n2024-01-05 1")
  expect text_of(tab, "#side, #story")
    == "3 | Reaching 1 took 9 mi of riding. Going on to 3 took 7.5 mi more."
  build_log(tab, "2024-01-01 9")
  expect text_of(tab, "#side") == "1" and not tab.has_text(css(".timeline"), "Reaching")
}

test "during a replay the panel says that its target is today's, and its slider stays put" {
  set_time_limit(120s)
  tab = open_with(small_log)
  slider = tab.bounding_box("Target")
  expect text_of(tab, "#todays") == ""
  tab.type("Replay date", "335")
  expect text_of(tab, "#side, #todays, #needed")
    == "2 | Today’s target | 2 more days of at least 5 miles"
  expect tab.bounding_box("Target") == slider
  tab.click("Back to now")
  expect text_of(tab, "#todays") == ""
}
