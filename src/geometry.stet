// Points and segments on whole hundredths of a millimetre, so that "do these cross?" has an exact
// answer. x grows to the right, and y grows toward the front of the chair.

pub const units_per_mm = 100

// The range is far wider than any seat, and small enough that a cross product fits in an Int.
pub type Coordinate = Int where -100_000_000 <= it <= 100_000_000

// A length in millimetres, for people to read.
pub fn mm(length: Int) -> F64 { F64(length) / F64(units_per_mm) }

pub data Point { x: Coordinate, y: Coordinate }
pub data Segment { from: Point, to: Point }

pub fn Point.distance_to(self, other: Point) -> F64 { F64(other.x - @x).hypot(F64(other.y - @y)) }

pub fn Segment.length(self) -> F64 { @from.distance_to(@to) }

pub fn Segment.has_end(self, point: Point) -> Bool { @from == point or @to == point }

// Positive on one side of the segment's line, negative on the other, and zero on the line.
fn Segment.side_of(self, point: Point) -> Int {
  (@to.x - @from.x) * (point.y - @from.y) - (@to.y - @from.y) * (point.x - @from.x)
}

fn Segment.is_wholly_to_one_side(self, other: Segment) -> Bool {
  (first, second) = (other.side_of(@from), other.side_of(@to))
  (first > 0 and second > 0) or (first < 0 and second < 0)
}

// How much the ranges between a and b and between c and d share. It's negative if they're apart.
fn overlap(a: Coordinate, b: Coordinate, c: Coordinate, d: Coordinate) -> Int {
  min(max(a, b), max(c, d)) - max(min(a, b), min(c, d))
}

// Whether the segments touch anywhere, apart from at a point where both of them end.
pub fn Segment.crosses(self, other: Segment) -> Bool {
  overlap_x = overlap(@from.x, @to.x, other.from.x, other.to.x)
  overlap_y = overlap(@from.y, @to.y, other.from.y, other.to.y)
  if overlap_x < 0 or overlap_y < 0 { return false }
  if @is_wholly_to_one_side(other) or other.is_wholly_to_one_side(self) { return false }
  if not @has_end(other.from) and not @has_end(other.to) { return true }

  // They share an end, so they only touch elsewhere if one runs along the other.
  @side_of(other.from) == 0 and @side_of(other.to) == 0 and (overlap_x > 0 or overlap_y > 0)
}
