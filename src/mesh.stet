// The perfect pattern that the strands should follow: evenly spaced columns and rows, and diagonals
// that pass halfway between their crossings to cut each square to an octagon.
import ./angles { Degrees }
import ./geometry { Point, Segment, nearest_unit }
import ./layers { Heading }

pub const million = 1_000_000

// Less than one unit of length, in millionths of one.
type Fraction = Int where -million < it < million

// Lines that are `pitch` apart, one of them at `offset`. Where it's known what the pitch lost in
// rounding, `remainder` keeps that, or it would add up across the seat.
pub data Ruling { pitch: geometry.Coordinate, offset: geometry.Coordinate, remainder: Fraction = 0 }
  where pitch > 0

pub fn Ruling.spacing(self) -> F64 { F64(@pitch) + F64(@remainder) / F64(million) }

// `follows_even_rectangle` is true if the seat is one, and the lines go through its holes.
pub data Mesh { columns: Ruling, rows: Ruling, follows_even_rectangle: Bool = false }

// The size of one octagon and its strands, which other distances are measured against.
pub fn Mesh.pitch(self) -> F64 { F64(@columns.pitch + @rows.pitch) / 2.0 }

// Whether the angle between a line and a heading is at most `limit`. The diagonals run from corner
// to corner of the mesh's cells.
pub spec fn Mesh.is_within(self, heading: Heading, line: Segment, limit: Degrees) -> Bool {
  (x, y) = (line.to.x - line.from.x, line.to.y - line.from.y)
  (width, depth) = (@columns.pitch, @rows.pitch)
  match heading {
    :front_to_back => angles.is_within(x, y, limit)
    :crosswise => angles.is_within(y, x, limit)
    :from_back_left => angles.is_within(x * depth - y * width, x * width + y * depth, limit)
    :from_back_right => angles.is_within(x * depth + y * width, y * depth - x * width, limit)
  }
}

// The angle between a line and a heading. It's rounded up, so that it's never understated. It
// goes by the rounded pitches, which are the printed ones, so the repairer can check it and the
// prover has whole numbers. Unlike a line's place, an angle's error doesn't add up across the seat.
pub fn Mesh.lean(self, heading: Heading, line: Segment) -> Degrees {
  claim every limit: Degrees { (result <= limit) == @is_within(heading, line, limit) } by {
    angles.scaling_keeps_the_angle(line.to.x - line.from.x, line.to.y - line.from.y, @rows.pitch)
    angles.scaling_keeps_the_angle(line.to.y - line.from.y, line.to.x - line.from.x, @columns.pitch)
  }

  (x, y) = (heading.right * @columns.pitch, heading.forward * @rows.pitch)
  (dx, dy) = (line.to.x - line.from.x, line.to.y - line.from.y)
  angles.of_slope(dx * y - dy * x, dx * x + dy * y)
}

// The parallel lines of one heading. A point is so far `along` them, and so far `across` them.
// `across` is 0 on one of the lines, and grows to the right, or for crosswise lines to the front.
pub type Lines {
  pub readonly spacing: F64,
  origin: (F64, F64),
  forward: (F64, F64),
  sideways: (F64, F64),
}

// These go by the exact spacings, and not the rounded pitches that `lean` uses, or the far lines of
// a wide seat would drift off their holes.
pub fn Mesh.lines(self, heading: Heading) -> Lines {
  (width, depth) = (@columns.spacing(), @rows.spacing())
  (dx, dy) = (F64(heading.right) * width, F64(heading.forward) * depth)
  length = dx.hypot(dy)
  (x, y) = (dx / length, dy / length)
  (spacing, shift) = match heading {
    :front_to_back => (width, 0.0)
    :crosswise => (depth, 0.0)
    :from_back_left | :from_back_right => (width * depth / length, width / 2.0)
  }

  Lines {
    spacing,
    origin: (F64(@columns.offset) + shift, F64(@rows.offset)),
    forward: (x, y),
    sideways: if heading == :crosswise { (0.0, 1.0) } else { (y, -x) },
  }
}

pub fn Lines.along(self, point: Point) -> F64 { @measure(point, @forward) }
pub fn Lines.across(self, point: Point) -> F64 { @measure(point, @sideways) }

fn Lines.measure(self, point: Point, direction: (F64, F64)) -> F64 {
  (F64(point.x) - @origin.0) * direction.0 + (F64(point.y) - @origin.1) * direction.1
}

pub fn Lines.point(self, along: F64, across: F64) -> Point {
  Point {
    x: nearest_unit(@origin.0 + along * @forward.0 + across * @sideways.0),
    y: nearest_unit(@origin.1 + along * @forward.1 + across * @sideways.1),
  }
}
