import test_tabs
import ../helpers { boxes_in, open_with, text_of }

with test_tabs

test "the close-up shows the days on either side of the corner, with their gaps to scale" {
  set_time_limit(120s)
  long_days = List.filled_by(18, i => "2024-05-{i + 1} {40 - i}").join("\n")
  tab = open_with("{long_days}\n2024-06-01 19.5\n2024-06-02 18.5\n2024-06-03 18")
  expect text_of(tab, "#close-up .figure") == "24 | 23 | 19.5 | 18.5 | 18"
  [half, one_and_a_half] = boxes_in(tab, "#close-up .gaps") else panic("two days are needed")
  expect (one_and_a_half.height / half.height - 3.0).abs() < 0.01
  expect half.y > 0.0 and one_and_a_half.y + one_and_a_half.height < close_up_height

  tab.click("Top up 1 Jun 2024")
  expect boxes_in(tab, "#close-up .gaps").size == 1

  tab.type("Target", "40")
  expect text_of(tab, "#close-up .figure") == ""
}
