// Angles in whole numbers. A table of tangents takes the place of trigonometry, which the prover
// can't follow.

pub type Degrees = Decimal(1)

const right_angle = 900  // This is in tenths of a degree.
const scale = 1_000_000_000_000_000

type Tangents = List<Int> where it.size == right_angle and it[0] == 0 and it.is_sorted()

// The tangent of each tenth of a degree, times `scale`. They're a hair low, so that a slope which
// is within one is within the true angle too. angles.tests checks that of each, by exact
// arithmetic.
const tangents: Tangents = List.filled_by(right_angle, tenths => low_tangent(tenths))

fn low_tangent(tenths: Int) -> Int {
  if 2 * tenths == right_angle { return scale }  // A slope of 1 is exactly 45 degrees.
  tangent = (F64(tenths) / 10.0).to_radians().tan() * (1.0 - 1e-11)
  (tangent * F64(scale)).floor().to_int() else panic("the angle is under 90 degrees")
}

// Whether a line that goes so far sideways for so far forward is at most `limit` off course.
pub spec fn is_within(sideways: Int, forward: Int, limit: Degrees) -> Bool {
  if limit < 0 { return false }
  limit >= 90 or sideways.abs() * scale <= forward.abs() * tangents[limit.units]
}

// A line's angle doesn't depend on its length.
pub proof fn scaling_keeps_the_angle(sideways: Int, forward: Int, factor: Int) {
  require factor > 0
  claim every limit: Degrees {
    is_within(sideways * factor, forward * factor, limit) == is_within(sideways, forward, limit)
  }
}

// The angle of a line, rounded up to a tenth.
pub fn of_slope(sideways: Int, forward: Int) -> Degrees {
  claim every limit: Degrees { (result <= limit) == is_within(sideways, forward, limit) }

  (rise, run) = (i128(sideways.abs()) * scale, i128(forward.abs()))
  var low = 0, high = right_angle
  while low < high {
    invariant 0 <= low <= high <= right_angle
    invariant low == 0 or rise > run * tangents[low - 1]
    invariant high == right_angle or rise <= run * tangents[high]

    middle = (low + high) / 2
    if rise <= run * tangents[middle] { high = middle } else { low = middle + 1 }
  }

  Degrees.units(low)
}
