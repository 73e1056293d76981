import ./rules/days { add_up }

test "the sample reads cleanly, and has dates with two rides" {
  found = sample_log.read()
  expect found.skipped.is_empty()
  expect add_up(found.rides()).size < found.recorded.size
}
