// Points and segments on whole hundredths of a millimetre, so that "do these cross?" has an exact
// answer. x grows to the right, and y grows toward the front of the chair.

pub const units_per_mm = 100

// The range is far wider than any seat, and small enough that a cross product fits in an Int.
pub type Coordinate = Int where -100_000_000 <= it <= 100_000_000

// A length in millimetres, for people to read.
pub fn mm(length: Int) -> F64 { F64(length) / F64(units_per_mm) }

pub fn nearest_unit(length: F64) -> Coordinate {
  Coordinate.of(length.round().to_int() else panic("a length is finite"))
    else panic("nothing is far from the seat")
}

pub data Point { x: Coordinate, y: Coordinate }
pub data Segment { from: Point, to: Point }

pub fn Point.moved(self, right: Int, forward: Int) -> Point {
  Point { x: @x + right, y: @y + forward }
}

pub fn Point.distance_to(self, other: Point) -> F64 { F64(other.x - @x).hypot(F64(other.y - @y)) }

pub fn Segment.length(self) -> F64 { @from.distance_to(@to) }

pub fn Segment.length_squared(self) -> Int {
  (@to.x - @from.x) * (@to.x - @from.x) + (@to.y - @from.y) * (@to.y - @from.y)
}

// The length in millimetres, rounded up.
pub fn Segment.whole_mm(self) -> Size {
  spec units = result * units_per_mm
  claim @length_squared() <= units * units
  claim result == 0 or (units - units_per_mm) * (units - units_per_mm) < @length_squared()

  squared = @length_squared()
  if squared == 0 { 0 } else { (squared - 1).isqrt() / units_per_mm + 1 }
}

pub fn Segment.has_end(self, point: Point) -> Bool { @from == point or @to == point }

// Positive on one side of the segment's line, negative on the other, and zero on the line.
fn Segment.side_of(self, point: Point) -> Int {
  (@to.x - @from.x) * (point.y - @from.y) - (@to.y - @from.y) * (point.x - @from.x)
}

fn Segment.is_wholly_to_one_side(self, other: Segment) -> Bool {
  (first, second) = (other.side_of(@from), other.side_of(@to))
  (first > 0 and second > 0) or (first < 0 and second < 0)
}

// How much the ranges between a and b and between c and d share. It's negative if they're apart.
fn overlap(a: Coordinate, b: Coordinate, c: Coordinate, d: Coordinate) -> Int {
  min(max(a, b), max(c, d)) - max(min(a, b), min(c, d))
}

// Whether the segments touch anywhere, apart from at a point where both of them end.
pub fn Segment.crosses(self, other: Segment) -> Bool {
  overlap_x = overlap(@from.x, @to.x, other.from.x, other.to.x)
  overlap_y = overlap(@from.y, @to.y, other.from.y, other.to.y)
  if overlap_x < 0 or overlap_y < 0 { return false }
  if @is_wholly_to_one_side(other) or other.is_wholly_to_one_side(self) { return false }
  if not @has_end(other.from) and not @has_end(other.to) { return true }

  // They share an end, so they only touch elsewhere if one runs along the other.
  @side_of(other.from) == 0 and @side_of(other.to) == 0 and (overlap_x > 0 or overlap_y > 0)
}

// A coordinate of the point that's `part / whole` of the way from `from` to `to`, times `whole`.
spec fn blend(from: Int, to: Int, part: Int, whole: Int) -> Int {
  from * (whole - part) + to * part
}

// Whether the point `s / whole` of the way along a is also the point `t / whole` of the way along
// b. Their ends are whole numbers, so if two segments touch at all, they touch at such a point.
pub spec fn meet(a: Segment, b: Segment, s: Int, t: Int, whole: Int) -> Bool {
  whole > 0
    and 0 <= s <= whole
    and 0 <= t <= whole
    and blend(a.from.x, a.to.x, s, whole) == blend(b.from.x, b.to.x, t, whole)
    and blend(a.from.y, a.to.y, s, whole) == blend(b.from.y, b.to.y, t, whole)
}

// `crosses` misses nothing. If it's false, any point where the segments meet is an end of both.
pub proof fn only_ends_touch(a: Segment, b: Segment, s: Int, t: Int, whole: Int) {
  require meet(a, b, s, t, whole), not a.crosses(b)
  claim s == 0 or s == whole or a.from == a.to
  claim t == 0 or t == whole or b.from == b.to
  claim (a.has_end(b.from) and is_at(b, t, whole, b.from))
    or (a.has_end(b.to) and is_at(b, t, whole, b.to))

  // The segments touch, so they pass the first two tests in `crosses`, and must share an end.
  ranges_meet(a.from.x, a.to.x, b.from.x, b.to.x, s, t, whole)
  ranges_meet(a.from.y, a.to.y, b.from.y, b.to.y, s, t, whole)
  signs_differ(a.side_of(b.from), a.side_of(b.to), t, whole)
  signs_differ(b.side_of(a.from), b.side_of(a.to), s, whole)
  prove a.has_end(b.from) or a.has_end(b.to)  // This is the halfway point of the argument.
  joint = if a.has_end(b.from) { b.from } else { b.to }

  // That end is where they touch.
  if a.side_of(b.from) == 0 and a.side_of(b.to) == 0 {
    prove overlap(a.from.x, a.to.x, b.from.x, b.to.x) == 0
    prove overlap(a.from.y, a.to.y, b.from.y, b.to.y) == 0
    prove is_at(b, t, whole, joint)
  } else {
    prove (t == 0 and joint == b.from) or (t == whole and joint == b.to)
    prove is_at(b, t, whole, joint)
  }

  end_is_not_inside(a, s, whole, joint)
  end_is_not_inside(b, t, whole, joint)
}

// Whether `point` is `part / whole` of the way along the segment.
pub spec fn is_at(segment: Segment, part: Int, whole: Int, point: Point) -> Bool {
  blend(segment.from.x, segment.to.x, part, whole) == point.x * whole
    and blend(segment.from.y, segment.to.y, part, whole) == point.y * whole
}

proof fn end_is_not_inside(segment: Segment, part: Int, whole: Int, end: Point) {
  require whole > 0, 0 <= part <= whole, segment.has_end(end), is_at(segment, part, whole, end)
  claim part == 0 or part == whole or segment.from == segment.to
}

proof fn ranges_meet(
  a: Coordinate,
  b: Coordinate,
  c: Coordinate,
  d: Coordinate,
  s: Int,
  t: Int,
  whole: Int,
) {
  require whole > 0,
    0 <= s <= whole,
    0 <= t <= whole,
    blend(a, b, s, whole) == blend(c, d, t, whole)
  claim overlap(a, b, c, d) >= 0
  claim if overlap(a, b, c, d) == 0 and (c == a or c == b) { blend(c, d, t, whole) == c * whole }
  claim if overlap(a, b, c, d) == 0 and (d == a or d == b) { blend(c, d, t, whole) == d * whole }
}

proof fn signs_differ(from: Int, to: Int, part: Int, whole: Int) {
  require whole > 0, 0 <= part <= whole, blend(from, to, part, whole) == 0
  claim min(from, to) <= 0 <= max(from, to)
  claim if from == 0 and to != 0 { part == 0 }
  claim if to == 0 and from != 0 { part == whole }
}
