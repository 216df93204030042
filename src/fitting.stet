// Fits the mesh to the holes.
import ./facing
import ./geometry { Point, Segment }
import ./mesh { Mesh, Ruling, million }
import ./nearly_square
import ./rectangle { Side }
import ./seat { Seat }
import ./spans
import ./stretch { is_within_12_percent, is_within_30_percent }

pub spec fn keeps_within_30_percent(pattern: Mesh, gap_squared: Int) -> Bool {
  is_within_30_percent(pattern.columns.pitch * pattern.columns.pitch, gap_squared)
    and is_within_30_percent(pattern.rows.pitch * pattern.rows.pitch, gap_squared)
}

pub fn fit(chair: Seat) -> Mesh {
  spec gaps = chair.unplugged_rim()
  spec median = chair.median_gap_squared()
  claim keeps_within_30_percent(result, median)
  claim if every edge in gaps { is_within_12_percent(edge.length_squared(), median) } {
    is_within_12_percent(result.columns.pitch * result.columns.pitch, median)
      and is_within_12_percent(result.rows.pitch * result.rows.pitch, median)
  }

  rim = chair.unplugged_rim()
  gap_squared = chair.median_gap_squared()
  fitted = fit_from(Point { x: 0, y: 0 }, rim, gap_squared)
  even = rectangle.of(rim) else return fitted
  if through(fitted.columns, even.across, rim, gap_squared) is some(columns)
      and through(fitted.rows, even.down, rim, gap_squared) is some(rows) {
    return Mesh { columns, rows, is_hole_to_hole: true }
  }

  // Its spacings are too far apart to follow. The fit is then full of ties, which would fall by
  // the origin unless the holes are measured from their own corner.
  fit_from(Point { x: even.across.start, y: even.down.start }, rim, gap_squared)
}

fn fit_from(origin: Point, rim: [Segment], gap_squared: Int) -> Mesh {
  columns = fit_ruling(rim, gap_squared, point => point.x - origin.x)
  rows = fit_ruling(rim, gap_squared, point => point.y - origin.y)
  Mesh {
    columns: Ruling { ..columns, offset: origin.x + columns.offset },
    rows: Ruling { ..rows, offset: origin.y + rows.offset },
  }
}

// The lines through the holes of an even rectangle's side, unless that's too far to stretch. They
// keep this ruling's pitch if it will do.
fn through(fitted: Ruling, side: Side, rim: [Segment], gap_squared: Int) -> Ruling? {
  limit = if stretch.has_far_gap(rim, gap_squared) {
    stretch.facing_limit
  } else {
    stretch.nearly_square_limit
  }

  for pitch in [Int(fitted.pitch), (side.length + side.gaps / 2) / side.gaps] {
    if not stretch.is_within(pitch * pitch, gap_squared, limit) { continue }
    spare = side.length - side.gaps * pitch
    if spare.abs() < side.gaps {
      return Ruling { pitch, offset: side.start, remainder: spare * million / side.gaps }
    }

    // This is close enough, as where the rails are only just past the limit.
    if 8 * spare.abs() <= pitch { return Ruling { pitch, offset: side.start + spare / 2 } }
  }

  none
}

// Listing a plugged hole never changes the mesh, if three holes are unplugged.
pub proof fn plugged_holes_are_ignored(a: Seat, b: Seat) {
  spec unplugged = a.holes.filter(hole => hole.capacity > 0)

  require unplugged.size >= 3, b.holes.filter(hole => hole.capacity > 0) == unplugged

  claim if fit(a) returns one and fit(b) returns other { one == other }
}

fn fit_ruling(rim: [Segment], gap_squared: Int, position: fn(Point) -> Int) -> Ruling {
  claim is_within_30_percent(result.pitch * result.pitch, gap_squared)
  claim if every edge in rim { is_within_12_percent(edge.length_squared(), gap_squared) } {
    is_within_12_percent(result.pitch * result.pitch, gap_squared)
  }

  measured = spans.measure(rim, position)

  // A spacing that's within 12% is left to the fit that weighs the whole rim.
  if stretch.has_far_gap(rim, gap_squared)
      and facing.fit(measured, gap_squared) is some(ruling)
      and not stretch.is_within(
        ruling.pitch * ruling.pitch,
        gap_squared,
        stretch.nearly_square_limit,
      ) {
    return ruling
  }

  nearly_square.fit(measured, gap_squared)
}
