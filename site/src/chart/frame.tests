import ../rules/helpers { days_of }

test "the square is square, and fits with its target" (lengths: List<u8>, reach: u8) {
  stairs = Staircase(days_of(lengths.map(length => F64(length))), :miles)
  frame = square_frame(each(280.0, 900.0), 400.0, stairs, reach)
  side = F64(max(stairs.side(), Int(reach)))
  expect (frame.x(side) - (frame.height - frame.y(side))).abs() < 0.001
  expect frame.x(side) < frame.width and frame.y(side) > 0.0
}

expect ticks(115.0, 400.0, 50.0) == [20, 40, 60, 80, 100]
expect ticks(3.5, 400.0, 50.0) == [1, 2, 3]
