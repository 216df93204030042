fn problem_with(text: Str) -> Problem? {
  _ = parse(text, 6) catch problem { return problem }
  none
}

test "reads positions, capacities and comments" {
  seat = parse("\u{feff}# a stool\r\n0 0\r\n\r\n  12.504\t-3 2 # worn\n7 10000 0", 6)
  expect seat.holes == [
    Hole { at: Point { x: 0, y: 0 }, capacity: 6 },
    Hole { at: Point { x: 1250, y: -300 }, capacity: 2 },
    Hole { at: Point { x: 700, y: 1_000_000 }, capacity: 0 },
  ]
}

test "the rim closes on the first hole" {
  seat = parse("0 0\n9 0\n0 9", 6)
  expect seat.rim()[2] == Segment { from: seat.holes[2].at, to: seat.holes[0].at }
  expect seat.step(0, -1) == 2
}

test "the median gap leaves out plugged holes, and is the shorter of two in the middle" {
  expect parse("0 0\n1 0 0\n2 0 0\n3 0 0\n9 0\n9 20\n0 20", 6).median_gap_squared() == 900 * 900
}

expect problem_with("0 0\n\n5") == :bad_line(3)
expect problem_with("1 2 3 4") == :bad_line(1)
expect problem_with("0 {each("x", "12,5", "10000.01", "-1e9", "nan", "inf")}") == :bad_position(1)
expect problem_with("0 0 {each("-1", "2.5", "many")}") == :bad_capacity(1)
expect problem_with(each("", "0 0\n9 9")) == :too_few_holes
expect problem_with("0 0\n9 0\n0 9\n0 0") == :too_close(0, 3)
expect problem_with("0 0\n0.99 0\n0 9") == :too_close(0, 1)
expect problem_with("0 0\n1 0\n0 9") == none
expect problem_with("0 0\n9 0\n0 9\n9 9") == :out_of_order(1, 3)
expect problem_with("0 0\n5 0\n9 0") == :out_of_order(0, 2)

test "any text is read or refused" (text: Text) { _ = problem_with(text) }
