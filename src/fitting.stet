// Fits the mesh to the holes.
part facing

import math { tau }
import ./geometry { Point, Segment, nearest_unit }
import ./mesh { Mesh, Ruling, million }
import ./rectangle { Side }
import ./seat { Seat }

// How far the mesh's pitch may stray from the holes' usual spacing, as a percentage of it. It goes
// further to follow rails whose holes face each other.
const max_stretch = 12
const max_facing_stretch = 30

type Percent = Int where 0 <= it <= 100

// At this rate, a stretch of 10% costs a fit 0.3 of its score.
const stretch_charge = 30.0

// Both sides are squared, which keeps them exact.
spec fn is_within_12_percent(length_squared: Int, gap_squared: Int) -> Bool {
  88 * 88 * gap_squared <= 100 * 100 * length_squared <= 112 * 112 * gap_squared
}

spec fn is_within_30_percent(length_squared: Int, gap_squared: Int) -> Bool {
  70 * 70 * gap_squared <= 100 * 100 * length_squared <= 130 * 130 * gap_squared
}

pub spec fn keeps_within_30_percent(pattern: Mesh, gap_squared: Int) -> Bool {
  is_within_30_percent(pattern.columns.pitch * pattern.columns.pitch, gap_squared)
    and is_within_30_percent(pattern.rows.pitch * pattern.rows.pitch, gap_squared)
}

pub fn fit(chair: Seat) -> Mesh {
  spec gaps = chair.unplugged_rim()
  spec median = chair.median_gap_squared()
  claim keeps_within_30_percent(result, median)
  claim if every edge in gaps { is_within_12_percent(edge.length_squared(), median) } {
    is_within_12_percent(result.columns.pitch * result.columns.pitch, median)
      and is_within_12_percent(result.rows.pitch * result.rows.pitch, median)
  }

  rim = chair.unplugged_rim()
  gap_squared = chair.median_gap_squared()
  fitted = fit_from(Point { x: 0, y: 0 }, rim, gap_squared)
  even = rectangle.of(rim) else return fitted
  if through(fitted.columns, even.across, rim, gap_squared) is some(columns)
      and through(fitted.rows, even.down, rim, gap_squared) is some(rows) {
    return Mesh { columns, rows, is_hole_to_hole: true }
  }

  // Its spacings are too far apart to follow. The fit is then full of ties, which would fall by
  // the origin unless the holes are measured from their own corner.
  fit_from(Point { x: even.across.start, y: even.down.start }, rim, gap_squared)
}

fn fit_from(origin: Point, rim: [Segment], gap_squared: Int) -> Mesh {
  columns = fit_ruling(rim, gap_squared, point => point.x - origin.x)
  rows = fit_ruling(rim, gap_squared, point => point.y - origin.y)
  Mesh {
    columns: Ruling { ..columns, offset: origin.x + columns.offset },
    rows: Ruling { ..rows, offset: origin.y + rows.offset },
  }
}

// The lines through the holes of an even rectangle's side, unless that's too far to stretch. They
// keep this ruling's pitch if it will do.
fn through(fitted: Ruling, side: Side, rim: [Segment], gap_squared: Int) -> Ruling? {
  stretch = if has_far_gap(rim, gap_squared) { max_facing_stretch } else { max_stretch }
  for pitch in [Int(fitted.pitch), (side.length + side.gaps / 2) / side.gaps] {
    if not is_near(pitch * pitch, gap_squared, stretch) { continue }
    spare = side.length - side.gaps * pitch
    if spare.abs() < side.gaps {
      return Ruling { pitch, offset: side.start, remainder: spare * million / side.gaps }
    }

    // This is close enough, as where the rails are only just past the limit.
    if 8 * spare.abs() <= pitch { return Ruling { pitch, offset: side.start + spare / 2 } }
  }

  none
}

// Listing a plugged hole never changes the mesh, if three holes are unplugged.
pub proof fn plugged_holes_are_ignored(a: Seat, b: Seat) {
  spec unplugged = a.holes.filter(hole => hole.capacity > 0)

  require unplugged.size >= 3, b.holes.filter(hole => hole.capacity > 0) == unplugged

  claim if fit(a) returns one and fit(b) returns other { one == other }
}

fn fit_ruling(rim: [Segment], gap_squared: Int, position: fn(Point) -> Int) -> Ruling {
  claim is_within_30_percent(result.pitch * result.pitch, gap_squared)
  claim if every edge in rim { is_within_12_percent(edge.length_squared(), gap_squared) } {
    is_within_12_percent(result.pitch * result.pitch, gap_squared)
  }

  // A spacing that's within `max_stretch` is left to the fit that weighs the whole rim.
  if has_far_gap(rim, gap_squared)
      and facing_ruling(rim, gap_squared, position) is some(facing)
      and not is_near(facing.pitch * facing.pitch, gap_squared, max_stretch) {
    return facing
  }

  nearly_square_ruling(rim, gap_squared, position)
}

// Whether any gap is further from the median than a nearly square mesh may be.
fn has_far_gap(rim: [Segment], gap_squared: Int) -> Bool {
  rim.any(edge => not is_near(edge.length_squared(), gap_squared, max_stretch))
}

fn is_near(length_squared: Int, gap_squared: Int, stretch: Percent) -> Bool {
  least = i128(gap_squared) * (100 - stretch) * (100 - stretch)
  most = i128(gap_squared) * (100 + stretch) * (100 + stretch)
  least <= i128(length_squared) * 100 * 100 <= most
}

// In rising order, with none twice. Where holes are under 100 mm apart, it's every pitch that's
// allowed, so one that fits them exactly can't be missed.
fn pitches_to_try(gap_squared: Int) -> List<geometry.Coordinate> {
  claim every pitch in result { is_within_12_percent(pitch * pitch, gap_squared) }

  usual_gap = nearest_unit(F64(gap_squared).sqrt())
  stride = 1 + usual_gap / (100 * geometry.units_per_mm)

  // These go a little past the limit each way, and the exact test drops the extra ones.
  steps = usual_gap * max_stretch / 100 / stride + 2
  pitches =
    List.filled_by(2 * steps + 1, step => geometry.Coordinate(usual_gap + (step - steps) * stride))

  pitches.filter(pitch => is_near(pitch * pitch, gap_squared, max_stretch))
}

// `score` is 1 if the lines pass through every hole, and near 0 if they fit no better than chance.
data Fit { ruling: Ruling, score: F64 }

fn Fit.stretch(self, usual_gap: F64) -> F64 { F64(@ruling.pitch) / usual_gap - 1.0 }

fn Fit.worth(self, usual_gap: F64) -> F64 { @score - stretch_charge * @stretch(usual_gap).powi(2) }

fn nearly_square_ruling(rim: [Segment], gap_squared: Int, position: fn(Point) -> Int) -> Ruling {
  claim is_within_12_percent(result.pitch * result.pitch, gap_squared)

  usual_gap = F64(gap_squared).sqrt()
  fits = pitches_to_try(gap_squared).map(pitch => fit_at_pitch(rim, pitch, position))

  // Stretching flattens the octagons, so it has to earn its place. Only the peaks compete, or that
  // charge would pull a pitch that fits exactly a little off its holes.
  var peaks = List<Fit>()
  for step, candidate in fits {
    neighbors = fits[max(step - 1, 0)..min(step + 2, fits.size)]
    if neighbors.all(other => other.score <= candidate.score) { peaks.push(candidate) }
  }

  best = peaks.max_by(peak => peak.worth(usual_gap)) else panic("the highest score is a peak")
  if best.worth(usual_gap) > 0.0 { return best.ruling }

  // No peak pays for its stretch, as where opposite rails disagree at every pitch.
  plainest =
    fits.min_by(candidate => candidate.stretch(usual_gap).abs()) else panic("the peaks are fits")
  plainest.ruling
}

// Wraps the holes' positions around a circle, one pitch to a turn. The score is how closely they
// bunch, and the direction of the bunch is the offset.
fn fit_at_pitch(rim: [Segment], pitch: geometry.Coordinate, position: fn(Point) -> Int) -> Fit {
  var sines = 0.0, cosines = 0.0, total = 0.0
  for edge in rim {
    // A hole counts for much more where the lines meet its rail squarely.
    weight = (F64(position(edge.to) - position(edge.from)) / edge.length()).powi(6)
    for end in [edge.from, edge.to] {
      angle = tau * F64(position(end).floor_mod(pitch)) / F64(pitch)
      sines += weight * angle.sin()
      cosines += weight * angle.cos()
      total += weight
    }
  }

  offset = nearest_unit(sines.atan2(cosines) / tau * F64(pitch))

  // If the only unplugged holes are along one of the lines, nothing favors any pitch.
  score = if total == 0.0 { 0.0 } else { sines.hypot(cosines) / total }
  Fit { ruling: Ruling { pitch, offset }, score }
}
