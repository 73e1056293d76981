import ../rules/helpers { ride }

test "a log is read with or without a heading, in its own unit" {
  text = each("\u{feff}2024-05-18,100.584", "\u{feff}Date,Distance\n2024-05-18,100.584")
  expect RideLog { text, unit: :kilometers }.read() == Reading { rides: [ride("2024-05-18", 62.5)] }
}

test "one date that can only be read one way settles the order" {
  expect RideLog { text: "03/04/2024 10\n25/04/2024 10" }.likelier_order() == :day_first
  expect RideLog { text: "03/04/2024 10\n04/25/2024 10" }.likelier_order() == :month_first
  expect RideLog { text: "03/04/2024 10" }.likelier_order() is none
}

test "the order only matters if it changes a ride" {
  expect RideLog { text: "03/04/2024 10" }.depends_on_order()
  expect not RideLog { text: "2024-03-04 10\n4 March 2024 10\n05/05/2024 10" }.depends_on_order()
}

test "no text makes the reading panic" (cells: List<Text>, has_heading: Bool) {
  heading = if has_heading { "Date,Distance,Unit\n" } else { "" }
  _ = RideLog { text: "{heading}2024-05-18,{cells.join(",")}" }.read()
}
