fn segment(from_x: Coordinate, from_y: Coordinate, to_x: Coordinate, to_y: Coordinate) -> Segment {
  Segment { from: Point { x: from_x, y: from_y }, to: Point { x: to_x, y: to_y } }
}

expect segment(0, 0, 4, 4).crosses(segment(0, 4, 4, 0))
expect segment(0, 0, 4, 0).crosses(segment(2, 0, 2, 4))  // One ends on the other.
expect segment(0, 0, 4, 0).crosses(segment(0, 0, 2, 0))  // One runs along the other.
expect segment(0, 0, 4, 0).crosses(segment(4, 0, 0, 0))
expect not segment(0, 0, 4, 0).crosses(segment(0, 0, 4, 1))
expect not segment(0, 0, 4, 0).crosses(segment(4, 0, 8, 0))
expect not segment(0, 0, 4, 0).crosses(segment(0, 1, 4, 1))

// Solves for the point where the lines meet. Parallel segments are compared a sixth at a time.
fn crosses_by_solving(a: Segment, b: Segment) -> Bool {
  (ax, ay, bx, by) = (a.to.x - a.from.x, a.to.y - a.from.y, b.to.x - b.from.x, b.to.y - b.from.y)
  (gap_x, gap_y) = (b.from.x - a.from.x, b.from.y - a.from.y)
  determinant = ax * by - ay * bx
  if determinant != 0 {
    whole = determinant.abs()
    s = (gap_x * by - gap_y * bx) * determinant.sign()
    t = (gap_x * ay - gap_y * ax) * determinant.sign()
    return 0 <= s <= whole and 0 <= t <= whole and (0 < s < whole or 0 < t < whole)
  }

  for s in 0..=6 {
    for t in 0..=6 {
      is_same_point = ax * s == gap_x * 6 + bx * t and ay * s == gap_y * 6 + by * t
      is_within = (0 < s < 6 and a.from != a.to) or (0 < t < 6 and b.from != b.to)
      if is_same_point and is_within { return true }
    }
  }

  false
}

// On so small a grid, segments often touch, overlap or shrink to a point.
fn small_segments() -> List<Segment> {
  List.filled_by(256, n => segment(n % 4, n / 4 % 4, n / 16 % 4, n / 64 % 4))
}

test "every pair of segments on a small grid matches the solved answer" {
  segments = small_segments()
  for a in segments {
    for b in segments { expect a.crosses(b) == crosses_by_solving(a, b) }
  }
}

fn whole_mm_to(x: Coordinate, y: Coordinate) -> Int {
  Segment { from: Point { x: 0, y: 0 }, to: Point { x, y } }.whole_mm()
}

test whole_mm_to {
  0, 0         => 0
  1200, 0      => 12
  0, -1201     => 13
  420, 560     => 7
  2_000_000, 1 => 20_001
}
