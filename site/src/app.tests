import test_tabs { css, open_tab }

with test_tabs

test "the page opens on the sample's number, in either unit" {
  set_time_limit(120s)
  tab = open_tab("/")
  expect tab.texts(css("#side, #meaning")) == ["68", "68 days of at least 68 miles"]
  tab.click("km")
  expect tab.texts(css("#side, #meaning")) == ["97", "97 days of at least 97 kilometers"]
}
