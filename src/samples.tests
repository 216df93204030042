// Seats for the tests. Lengths are in millimetres.
import math { tau }
import ./geometry { Point, mm }
import ./seat { Hole, Seat }

// A tapered seat of 14 holes, so small that its diagonals share some.
pub const small_tapered_text =
  "10 0\n25 0\n39 0\n41 12\n44 24\n46 35\n49 47\n37 47\n25 47\n12 47\n0 47\n3 35\n5 24\n8 12"

fn parse(text: Str, capacity: Size = 6) -> Seat {
  seat.parse(text, capacity) catch problem { panic("{problem.message()}") }
}

// The holes of a frame with straight rails, from each corner to the next. A corner is its x, its y
// and the number of gaps in the rail that follows it.
pub fn frame_text(corners: [(Int, Int, Int)]) -> Text {
  var text = ""
  for index, (x, y, gaps) in corners {
    (next_x, next_y, _) = corners[(index + 1) % corners.size]
    for gap in 0..gaps {
      part = F64(gap) / F64(gaps)
      text.add("{F64(x) + F64(next_x - x) * part} {F64(y) + F64(next_y - y) * part}\n")
    }
  }

  text
}

// The same, with as many holes in each rail as puts them about 12 mm apart.
pub fn outline_text(corners: [(Int, Int)]) -> Text {
  frame_text(List.filled_by(corners.size, index => {
    ((x, y), (next_x, next_y)) = (corners[index], corners[(index + 1) % corners.size])
    length = ((next_x - x).pow(2) + (next_y - y).pow(2)).isqrt()
    (x, y, max((length + 6) / 12, 1))
  }))
}

// Bays side by side, each with its width and depth. They make notches and narrow arms.
pub fn stepped_text(bays: [(Int, Int)]) -> Text {
  var corners: List<(Int, Int)> = [(0, 0)], x = 0
  for (width, depth) in bays {
    corners.extend([(x, depth), (x + width, depth)])
    x += width
  }

  corners.push((x, 0))
  corners.dedup()
  outline_text(corners)
}

// A rectangle with these gaps across and down, listed clockwise from its back left corner.
pub fn rectangle_text(across: [F64], down: [F64], left: F64 = 0.0, back: F64 = 0.0) -> Text {
  (xs, ys) = (positions(left, across), positions(back, down))
  (right, front) = (xs[across.size], ys[down.size])
  lines = xs[..across.size].map(x => "{x} {ys[0]}")
    + ys[..down.size].map(y => "{right} {y}")
    + xs[1..].reversed().map(x => "{x} {front}")
    + ys[1..].reversed().map(y => "{xs[0]} {y}")

  lines.join("\n")
}

fn positions(start: F64, gaps: [F64]) -> List<Text> {
  List.filled_by(gaps.size + 1, count => (start + gaps[..count].sum()).to_fixed(4))
}

// Gaps of one size, but for the one at index `at`.
pub fn gaps_but_one(count: Size, gap: F64, at: Size, odd: F64) -> List<F64> {
  List.filled_by(count, index => if index == at { odd } else { gap })
}

pub fn frame(corners: [(Int, Int, Int)], capacity: Size = 6) -> Seat {
  parse(frame_text(corners), capacity)
}

// A rectangle with `columns` gaps of `width` across, and `rows` gaps of `depth` down. Here and in
// `tapered`, lengths are in hundredths of a millimetre.
pub fn even_rectangle(
  columns: Size,
  rows: Size,
  width: Int,
  depth: Int,
  corner: Point = Point { x: 0, y: 0 },
  capacity: Size = 6,
) -> Seat {
  (across, down) = (List.filled(columns, mm(width)), List.filled(rows, mm(depth)))
  parse(rectangle_text(across, down, mm(corner.x), mm(corner.y)), capacity)
}

// The holes of that rectangle, if each side goes out by `flare` in each row.
pub fn tapered(columns: Size, rows: Size, width: Int, depth: Int, flare: Int) -> List<Hole> {
  even_rectangle(columns, rows, width, depth).holes.map(hole => {
    (column, row) = (hole.at.x / width, hole.at.y / depth)
    x = hole.at.x + (2 * column - columns) * row * flare / columns
    Hole { ..hole, at: Point { x, y: hole.at.y } }
  })
}

// A square whose holes are 12 mm apart.
pub fn square(gaps: Int, capacity: Size = 6) -> Seat {
  even_rectangle(gaps, gaps, 1200, 1200, capacity: capacity)
}

// It's 240 wide at the back and 336 at the front, and its holes are about 12 mm apart.
pub fn trapezoid(capacity: Size = 6) -> Seat {
  frame([(-120, 0, 20), (120, 0, 24), (168, 288, 28), (-168, 288, 24)], capacity)
}

// A comb, whose teeth are 12 apart and cut some lines of the mesh into a course for each.
pub fn comb(teeth: Size = 4, width: Int = 24, depth: Int = 72) -> Seat {
  var corners: List<(Int, Int)> = [(0, 0)]
  for tooth in 0..teeth {
    left = tooth * (width + 12)
    corners.extend([(left, 24), (left, depth), (left + width, depth), (left + width, 24)])
  }

  corners.push((teeth * (width + 12) - 12, 0))
  parse(outline_text(corners))
}

// A circle whose holes are `gap` apart.
pub fn circle(hole_count: Int, gap: F64 = 12.0) -> Seat {
  radius = gap * F64(hole_count) / tau
  lines = List.filled_by(hole_count, hole => {
    angle = tau * F64(hole) / F64(hole_count)
    "{radius * angle.sin()} {-radius * angle.cos()}"
  })

  parse(lines.join("\n"))
}
