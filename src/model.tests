// Slow, plain geometry for the tests to judge a plan by. It's written from NOTES.md, and mustn't
// call the code that measures a seat, or one slip would be in both.
import ./courses { Course }
import ./geometry { Point, Segment }
import ./layers { Heading }
import ./mesh { Mesh }
import ./seat { HoleId, Seat }

// The program rounds points to 0.01 mm, so anything this close to a limit may fall either way.
pub const rounding = 1.0

pub data Spot { x: F64, y: F64 }

pub fn spot(point: Point) -> Spot { Spot { x: F64(point.x), y: F64(point.y) } }

pub fn Spot.distance_to(self, other: Spot) -> F64 { (other.x - @x).hypot(other.y - @y) }

// `edge` is the hole that the edge starts at.
pub fn Spot.distance_to_edge(self, chair: Seat, edge: Int) -> F64 {
  (a, b) = edge_ends(chair, edge)
  (dx, dy) = (b.x - a.x, b.y - a.y)
  if (@x - a.x) * dx + (@y - a.y) * dy <= 0.0 { return @distance_to(a) }
  if (@x - b.x) * dx + (@y - b.y) * dy >= 0.0 { return @distance_to(b) }
  ((@x - a.x) * dy - (@y - a.y) * dx).abs() / a.distance_to(b)
}

fn edge_ends(chair: Seat, edge: Int) -> (Spot, Spot) {
  (spot(chair.holes[edge].at), spot(chair.holes[(edge + 1) % chair.holes.size].at))
}

// How far it is from the rim. That's negative outside the seat.
pub fn Spot.depth(self, chair: Seat) -> F64 {
  var nearest = F64.infinity(), is_inside = false
  for edge in 0..chair.holes.size {
    nearest = min(nearest, @distance_to_edge(chair, edge))
    (a, b) = edge_ends(chair, edge)
    if (a.y < @y) != (b.y < @y) and a.x + (b.x - a.x) * (@y - a.y) / (b.y - a.y) < @x {
      is_inside = not is_inside
    }
  }

  if is_inside { nearest } else { -nearest }
}

// The mesh's lines of one heading. Each has a whole number, and they're one apart.
pub type Ruled { corner: Spot, width: F64, depth: F64, printed: (F64, F64), heading: Heading }

pub fn Ruled.new(pattern: Mesh, heading: Heading) -> Ruled {
  Ruled {
    corner: Spot { x: F64(pattern.columns.offset), y: F64(pattern.rows.offset) },
    width: F64(pattern.columns.pitch) + F64(pattern.columns.remainder) / 1e6,
    depth: F64(pattern.rows.pitch) + F64(pattern.rows.remainder) / 1e6,
    printed: (F64(pattern.columns.pitch), F64(pattern.rows.pitch)),
    heading,
  }
}

pub fn Ruled.pitch(self) -> F64 { (@printed.0 + @printed.1) / 2.0 }

// Columns and rows are on whole numbers. The diagonals pass halfway between their crossings.
pub fn Ruled.number(self, at: Spot) -> F64 {
  (column, row) = ((at.x - @corner.x) / @width, (at.y - @corner.y) / @depth)
  match @heading {
    :front_to_back => column
    :crosswise => row
    :from_back_left => column - row - 0.5
    :from_back_right => column + row - 0.5
  }
}

pub fn Ruled.nearest_line(self, point: Point) -> Int {
  @number(spot(point)).round().to_int() else panic("a position is finite")
}

pub fn Ruled.spacing(self) -> F64 {
  match @heading {
    :front_to_back => @width
    :crosswise => @depth
    :from_back_left | :from_back_right => 1.0 / (1.0 / @width).hypot(1.0 / @depth)
  }
}

// How far a point is to one side of a line, or if it's negative, to the other.
pub fn Ruled.aside(self, line: Int, point: Point) -> F64 {
  (@number(spot(point)) - F64(line)) * @spacing()
}

// The way that the lines run, in radians from the right toward the front.
fn Ruled.bearing(self) -> F64 {
  match @heading {
    :front_to_back => (90.0).to_radians()
    :crosswise => 0.0
    :from_back_left => @depth.atan2(@width)
    :from_back_right => @depth.atan2(-@width)
  }
}

pub fn Ruled.along(self, at: Spot) -> F64 { at.x * @bearing().cos() + at.y * @bearing().sin() }

pub fn Ruled.spot_on(self, line: Int, along: F64) -> Spot {
  known = match @heading {
    :front_to_back => Spot { ..@corner, x: @corner.x + F64(line) * @width }
    :crosswise => Spot { ..@corner, y: @corner.y + F64(line) * @depth }
    :from_back_left | :from_back_right => Spot {
      ..@corner,
      x: @corner.x + (F64(line) + 0.5) * @width,
    }
  }

  further = along - @along(known)
  Spot { x: known.x + further * @bearing().cos(), y: known.y + further * @bearing().sin() }
}

// The line that a segment lies on, or none if it's on no line.
pub fn Ruled.line_under(self, segment: Segment) -> Int? {
  line = @nearest_line(segment.from)
  if [segment.from, segment.to].any(end => @aside(line, end).abs() > rounding) { return none }
  line
}

// The angle between a segment and the lines of the mesh as it's printed, in degrees.
pub fn Ruled.lean(self, segment: Segment) -> F64 {
  bearing = F64(segment.to.y - segment.from.y).atan2(F64(segment.to.x - segment.from.x))
  as_printed = Ruled { ..self, width: @printed.0, depth: @printed.1 }
  turn = (bearing - as_printed.bearing()).to_degrees().abs() % 180.0
  min(turn, 180.0 - turn)
}

// The pairs of holes in reach of a course that runs along `segment`. Every limit is widened by
// `slack`, so with `-rounding` they're surely in reach, and with `rounding` they may be.
pub fn Ruled.pairs_in_reach(
  self,
  chair: Seat,
  course: Course,
  segment: Segment,
  slack: F64,
) -> List<(HoleId, HoleId)> {
  line = @nearest_line(segment.from)
  var pairs = List<(HoleId, HoleId)>()
  for from in @holes_in_reach(chair, course.start.edge, segment.from, slack) {
    for to in @holes_in_reach(chair, course.end.edge, segment.to, slack) {
      (a, b) = (chair.holes[from].at, chair.holes[to].at)
      runs_forward = from != to and @along(spot(a)) < @along(spot(b)) + slack
      middle = (@aside(line, a) + @aside(line, b)) / 2.0
      if runs_forward and middle.abs() <= 0.75 * @spacing() + slack { pairs.push((from, to)) }
    }
  }

  pairs
}

// The line meets the rim at `landing`, between hole `edge` and the next.
fn Ruled.holes_in_reach(self, chair: Seat, edge: Int, landing: Point, slack: F64) -> List<HoleId> {
  var found = List<HoleId>()
  for id, hole in chair.holes {
    holes_before = (edge - id).floor_mod(chair.holes.size)
    holes_after = (id - edge - 1).floor_mod(chair.holes.size)
    sideways = @aside(@nearest_line(landing), hole.at).abs()
    lengthways = (@along(spot(hole.at)) - @along(spot(landing))).abs()
    if min(holes_before, holes_after) < 3
        and sideways <= 1.25 * @spacing() + slack
        and lengthways <= 2.0 * @pitch() + slack {
      found.push(id)
    }
  }

  found
}
