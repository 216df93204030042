const even = Mesh {
  columns: Ruling { pitch: 1200, offset: 0 },
  rows: Ruling { pitch: 1200, offset: 0 },
}

fn line_to(x: geometry.Coordinate, y: geometry.Coordinate) -> Segment {
  Segment { from: Point { x: 0, y: 0 }, to: Point { x, y } }
}

expect even.lean(:front_to_back, line_to(0, each(500, -500))) == 0
expect even.lean(:front_to_back, line_to(each(100, -100), 1000)) == 5.8  // It's 5.71.
expect even.lean(:front_to_back, line_to(1, 1_000_000)) == 0.1
expect even.lean(:crosswise, line_to(1000, 100)) == 5.8
expect even.lean(:crosswise, line_to(0, 1000)) == 90
expect even.lean(:from_back_left, line_to(700, 700)) == 0
expect even.lean(:from_back_right, line_to(-700, 700)) == 0
expect even.lean(:from_back_left, line_to(300, 400)) == 8.2

test "diagonals pass halfway between the crossings of columns and rows" {
  mesh = Mesh {
    columns: Ruling { pitch: 1200, offset: 70 },
    rows: Ruling { pitch: 1300, offset: -40 },
  }

  lines = mesh.lines(each(Heading.from_back_left, Heading.from_back_right))
  crossing = Point { x: 70 + 1200 * each(-2..3), y: -40 + 1300 * each(-2..3) }
  position = lines.across(crossing) / lines.spacing
  expect (position - position.floor() - 0.5).abs() < 1e-9
}

test "a point is found again from how far along and across it is" (
  x: i16,
  y: i16,
  heading: Heading,
) {
  (lines, point) = (even.lines(heading), Point { x, y })
  expect lines.point(lines.along(point), lines.across(point)) == point
}
