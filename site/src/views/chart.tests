import test_tabs { BrowserTab, css, open_tab, wait }
import ../helpers {
  bars_in, boxes_in, build_log, number_of, on_axis, open_with, small_log, text_of,
}

with test_tabs

test "the bars descend, and the square stands beneath those that qualify" {
  set_time_limit(120s)
  tab = open_with(small_log)
  expect bars_in(tab, "#bars .long-days")
    == [(0.0, 9.0), (1.0, 7.5), (2.0, 6.0), (3.0, 5.0), (4.0, 4.0)]
  expect bars_in(tab, "#bars .short-days") == [(5.0, 2.0)]
  for length in ["width", "height"] {
    expect on_axis(tab, number_of(tab, "#square", length)) == 4.0
  }
}

test "a log with no whole mile has no square" {
  set_time_limit(120s)
  tab = open_with("2024-05-18 0.99")

  // A log of just rest days can't be built, but one may have been saved.
  if each(false, true) {
    tab.store(:local, "log", `{"text":"2024-05-18 0","unit":"miles","order":"day_first"}`)
  }

  expect number_of(tab, "#square", "width") == 0.0 and bars_in(tab, "#bars .long-days") == []
}

fn is_descending(tab: BrowserTab) -> Bool {
  boxes = boxes_in(tab, "#bars .long-days") + boxes_in(tab, "#bars .short-days")
  tops = boxes.sorted_by(box => box.x).map(box => box.y)
  tops == tops.sorted()
}

test "by date, each bar stands at its place in the calendar" {
  set_time_limit(120s)
  tab = open_with("2024-05-11 30\n2024-05-01 20\n2024-05-03 40")
  tab.click("By date")
  [third, eleventh, first] = boxes_in(tab, "#bars .long-days") else panic("there are three days")
  expect first.x == 0.0 and (eleventh.x / third.x - 5.0).abs() < 0.01
  expect text_of(tab, "#date-axis text") == "1 May 2024 | 11 May 2024"
}

test "the bars march into order before the square grows, and do so again for a new log" {
  set_time_limit(120s)
  tab = open_tab("/")
  tab.set_frame_rate(4)
  expect not is_descending(tab) and text_of(tab, "#date-axis text").starts_with("2018 | 2019")
  wait(3.5s)
  expect is_descending(tab) and number_of(tab, "#square", "width") == 0.0
  wait(4s)
  expect on_axis(tab, number_of(tab, "#square", "width")) == 68.0

  build_log(tab, small_log)
  expect not is_descending(tab)
  wait(7.5s)
  expect on_axis(tab, number_of(tab, "#square", "width")) == 4.0
}

test "a march can be turned back halfway" {
  set_time_limit(120s)
  tab = open_tab("/")
  tab.set_frame_rate(4)
  start = boxes_in(tab, "#bars .long-days")
  wait(2s)
  expect boxes_in(tab, "#bars .long-days") != start
  tab.click("By date")
  wait(8s)
  expect boxes_in(tab, "#bars .long-days") == start
}

test "pointing at a bar names its day" {
  set_time_limit(120s)
  tab = open_with(small_log)
  tab.click("Top up 2 Mar 2024")
  boxes = boxes_in(tab, "#bars .long-days")
  tab.point_at(css("#chart"), left_margin + boxes[2].x + 3.0, 200.0)
  expect text_of(tab, "#caption") == "No. 3: 6 mi on 1 Feb 2025, in 2 rides"
  tab.point_at(css("#chart"), left_margin + boxes[3].x + 3.0, 200.0)
  expect text_of(tab, "#caption") == "No. 4: 5 mi on 2 Mar 2024, partly imagined"
  tab.point_at(css("#chart"), 700.0, 200.0)
  expect text_of(tab, "#caption span") == "4+ mi | shorter | missing | imagined"
}

test "a tapped bar stays named once the finger lifts" {
  set_time_limit(120s)
  tab = open_with(small_log)
  tab.finger_down(css("#chart"), left_margin + 5.0, 200.0)
  tab.finger_up()
  expect text_of(tab, "#caption") == "No. 1: 9 mi on 4 Apr 2026"
}

test "the arrow keys name a bar's day too" {
  set_time_limit(120s)
  tab = open_with(small_log)
  tab.focus(css("#chart"))
  for _ in 0..3 { tab.press("right") }
  expect text_of(tab, "#caption") == "No. 3: 6 mi on 1 Feb 2025, in 2 rides"
  tab.press("tab")
  expect text_of(tab, "#caption span") == "4+ mi | shorter | missing"
}

test "in each arrangement, the keys find all that the pointer does, from left to right" {
  set_time_limit(240s)
  tab = open_with(small_log)
  tab.click("Imagine those 2 days")
  tab.click(each("By date", "Longest first", "The square"))
  if each(false, true) { tab.type("Replay date", "400") }

  var pointed = List<Text>()
  boxes = boxes_in(tab, "#bars .long-days") + boxes_in(tab, "#bars .short-days")
  for box in boxes.sorted_by(box => box.x) {
    tab.point_at(css("#chart"), left_margin + box.x + box.width / 2.0, 200.0)
    pointed.push(text_of(tab, "#caption strong"))
  }

  expect Set.of(pointed).size == boxes.size >= 4
  tab.focus(css("#chart"))
  for (start, key, captions) in [("home", "right", pointed), ("end", "left", pointed.reversed())] {
    tab.press(start)
    for caption in captions + [captions[captions.size - 1]] {
      expect text_of(tab, "#caption strong") == caption
      tab.press(key)
    }
  }
}
