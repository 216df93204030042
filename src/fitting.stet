// Fits the mesh to the unplugged holes. There are three ways, and the first that applies wins:
// 1. rectangle puts the lines through an even rectangle's holes, if it can for columns and rows.
// 2. facing follows opposite rails whose spacing is too far off for a nearly square mesh.
// 3. nearly_square suits any seat.
// Between the last two, columns and rows each choose for themselves.
import ./facing
import ./geometry { Point, Segment }
import ./mesh { Mesh, Ruling }
import ./nearly_square
import ./rectangle { Rectangle }
import ./seat { Seat }
import ./spans
import ./stretch { is_within_12_percent, is_within_30_percent, nearly_square_limit }

pub spec fn keeps_within_30_percent(pattern: Mesh, gap_squared: Int) -> Bool {
  is_within_30_percent(pattern.columns.pitch * pattern.columns.pitch, gap_squared)
    and is_within_30_percent(pattern.rows.pitch * pattern.rows.pitch, gap_squared)
}

pub fn fit(chair: Seat) -> Mesh {
  spec gaps = chair.unplugged_rim()
  spec median = chair.median_gap_squared()
  claim keeps_within_30_percent(result, median)
  claim if every edge in gaps { is_within_12_percent(edge.length_squared(), median) } {
    is_within_12_percent(result.columns.pitch * result.columns.pitch, median)
      and is_within_12_percent(result.rows.pitch * result.rows.pitch, median)
  }

  (rim, gap_squared) = (chair.unplugged_rim(), chair.median_gap_squared())
  match rectangle.of(rim) {
    none => fit_from(Point { x: 0, y: 0 }, rim, gap_squared)

    // If its spacings are too far apart to follow, the other fits are full of ties. Those would
    // fall by the origin, unless the holes are measured from their own corner.
    some(even) =>
      fit_rectangle(even, rim, gap_squared) else fit_from(even.corner(), rim, gap_squared)
  }
}

// Listing a plugged hole never changes the mesh, if three holes are unplugged.
pub proof fn plugged_holes_are_ignored(a: Seat, b: Seat) {
  spec unplugged = a.holes.filter(hole => hole.capacity > 0)

  require unplugged.size >= 3, b.holes.filter(hole => hole.capacity > 0) == unplugged

  claim if fit(a) returns one and fit(b) returns other { one == other }
}

// A side is only measured between its corners. So it's first offered the pitch that any other seat
// would get, which weighs all of the holes, and stops at the limit if the side is just past it.
fn fit_rectangle(even: Rectangle, rim: [Segment], gap_squared: Int) -> Mesh? {
  limit = stretch.limit_for(rim, gap_squared)
  width = fit_ruling(rim, gap_squared, point => point.x).pitch
  columns = try even.across.ruling(width, gap_squared, limit)
  depth = fit_ruling(rim, gap_squared, point => point.y).pitch
  rows = try even.down.ruling(depth, gap_squared, limit)
  Mesh { columns, rows, follows_even_rectangle: true }
}

fn fit_from(origin: Point, rim: [Segment], gap_squared: Int) -> Mesh {
  columns = fit_ruling(rim, gap_squared, point => point.x - origin.x)
  rows = fit_ruling(rim, gap_squared, point => point.y - origin.y)
  Mesh {
    columns: Ruling { ..columns, offset: origin.x + columns.offset },
    rows: Ruling { ..rows, offset: origin.y + rows.offset },
  }
}

fn fit_ruling(rim: [Segment], gap_squared: Int, position: fn(Point) -> Int) -> Ruling {
  claim is_within_30_percent(result.pitch * result.pitch, gap_squared)
  claim if every edge in rim { is_within_12_percent(edge.length_squared(), gap_squared) } {
    is_within_12_percent(result.pitch * result.pitch, gap_squared)
  }

  measured = spans.measure(rim, position)

  // A spacing that's within 12% is left to the fit that weighs the whole rim.
  if stretch.has_far_gap(rim, gap_squared)
      and facing.fit(measured, gap_squared) is some(ruling)
      and not stretch.is_within(ruling.pitch * ruling.pitch, gap_squared, nearly_square_limit) {
    return ruling
  }

  nearly_square.fit(measured, gap_squared)
}
