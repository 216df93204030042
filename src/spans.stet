// Columns and rows are fitted one at a time, each to the rim as it's measured along one axis.
import math { tau }
import ./geometry { Point, Segment, nearest_unit }
import ./mesh { Ruling }

// An edge of the rim, whose ends are given by their x for columns, or by their y for rows.
// `is_across` is true if it runs more across the lines than along them.
pub data Span { from: Int, to: Int, is_across: Bool, weight: F64 }

pub fn measure(rim: [Segment], position: fn(Point) -> Int) -> List<Span> {
  rim.map(edge => {
    (from, to) = (position(edge.from), position(edge.to))

    // A hole counts for much more where the lines meet its rail squarely.
    weight = (F64(to - from) / edge.length()).powi(6)
    Span { from, to, is_across: 2 * (to - from).pow(2) > edge.length_squared(), weight }
  })
}

pub fn Span.size(self) -> Int { (@to - @from).abs() }

// The rim goes one way along a rail, and comes back along the opposite one. They're 1 and -1.
pub fn Span.way(self) -> Int { (@to - @from).sign() }

// `score` is 1 if the lines pass through every hole, and near 0 if they fit no better than chance.
pub data Fit { ruling: Ruling, score: F64 }

// Wraps the holes' positions around a circle, one pitch to a turn. The score is how closely they
// bunch, and the direction of the bunch is the offset.
pub fn fit_at_pitch(spans: [Span], pitch: geometry.Coordinate) -> Fit {
  claim result.ruling.pitch == pitch

  var sines = 0.0, cosines = 0.0, total = 0.0
  for span in spans {
    for end in [span.from, span.to] {
      angle = tau * F64(end.floor_mod(pitch)) / F64(pitch)
      sines += span.weight * angle.sin()
      cosines += span.weight * angle.cos()
      total += span.weight
    }
  }

  offset = nearest_unit(sines.atan2(cosines) / tau * F64(pitch))

  // If the only unplugged holes are along one of the lines, nothing favors any pitch.
  score = if total == 0.0 { 0.0 } else { sines.hypot(cosines) / total }
  Fit { ruling: Ruling { pitch, offset }, score }
}
