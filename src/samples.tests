// Seats for the tests. Lengths are in millimetres.
import math { tau }
import ./geometry { Point }
import ./seat { Seat }

// The holes of a frame with straight rails, from each corner to the next. A corner is its x, its y
// and the number of gaps in the rail that follows it.
pub fn frame_text(corners: [(Int, Int, Int)]) -> Text {
  var text = ""
  for index, (x, y, gaps) in corners {
    (next_x, next_y, _) = corners[(index + 1) % corners.size]
    for gap in 0..gaps {
      part = F64(gap) / F64(gaps)
      text.add("{F64(x) + F64(next_x - x) * part} {F64(y) + F64(next_y - y) * part}\n")
    }
  }

  text
}

// The same, with as many holes in each rail as puts them about 12 mm apart.
pub fn outline_text(corners: [(Int, Int)]) -> Text {
  frame_text(List.filled_by(corners.size, index => {
    ((x, y), (next_x, next_y)) = (corners[index], corners[(index + 1) % corners.size])
    length = ((next_x - x).pow(2) + (next_y - y).pow(2)).isqrt()
    (x, y, max((length + 6) / 12, 1))
  }))
}

// A rectangle with these gaps across and down, listed clockwise from its back left corner.
pub fn rectangle_text(across: [F64], down: [F64], left: F64 = 0.0, back: F64 = 0.0) -> Text {
  (xs, ys) = (positions(left, across), positions(back, down))
  (right, front) = (xs[across.size], ys[down.size])
  lines = xs[..across.size].map(x => "{x} {ys[0]}")
    + ys[..down.size].map(y => "{right} {y}")
    + xs[1..].reversed().map(x => "{x} {front}")
    + ys[1..].reversed().map(y => "{xs[0]} {y}")

  lines.join("\n")
}

fn positions(start: F64, gaps: [F64]) -> List<Text> {
  List.filled_by(gaps.size + 1, count => (start + gaps[..count].sum()).to_fixed(4))
}

// Gaps of one size, but for the one at index `at`.
pub fn gaps_but_one(count: Size, gap: F64, at: Size, odd: F64) -> List<F64> {
  List.filled_by(count, index => if index == at { odd } else { gap })
}

pub fn frame(corners: [(Int, Int, Int)], capacity: Size = 6) -> Seat {
  seat.parse(frame_text(corners), capacity) catch problem { panic("{problem.message()}") }
}

// A square whose holes are 12 mm apart.
pub fn square(gaps: Int, capacity: Size = 6) -> Seat {
  side = 12 * gaps
  frame([(0, 0, gaps), (side, 0, gaps), (side, side, gaps), (0, side, gaps)], capacity)
}

// It's 240 wide at the back and 336 at the front, and its holes are about 12 mm apart.
pub fn trapezoid(capacity: Size = 6) -> Seat {
  frame([(-120, 0, 20), (120, 0, 24), (168, 288, 28), (-168, 288, 24)], capacity)
}

// A comb with four teeth, which cut some lines of the mesh into four courses.
pub fn comb() -> Seat {
  var corners: List<(Int, Int)> = [(0, 0)]
  for left in 0..=108 by 36 {
    corners.extend([(left, 24), (left, 72), (left + 24, 72), (left + 24, 24)])
  }

  corners.push((132, 0))
  seat.parse(outline_text(corners), 6) catch problem { panic("{problem.message()}") }
}

// A circle whose holes are `gap` apart.
pub fn circle(hole_count: Int, gap: F64 = 12.0) -> Seat {
  radius = gap * F64(hole_count) / tau
  lines = List.filled_by(hole_count, hole => {
    angle = tau * F64(hole) / F64(hole_count)
    "{radius * angle.sin()} {-radius * angle.cos()}"
  })

  seat.parse(lines.join("\n"), 6) catch problem { panic("{problem.message()}") }
}

// How `polylines` gives a path.
pub fn points(path: [Point]) -> Text { path.map(at => "{at.x},{at.y}").join(" ") }

// The `points` of each polyline in an SVG's group.
pub fn polylines(svg: Str, group: Str) -> List<Text> {
  (_, some(rest)) = svg.cut_text("<g id=\"{group}\"") else panic("there's no such group")
  (inside, _) = rest.cut_text("</g>")
  var found = List<Text>()
  for line in inside.lines() {
    if line.strip_prefix("<polyline points=\"") is some(points) { found.push(points.cut('"').0) }
  }

  found
}
