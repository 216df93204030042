// How far the mesh's width or depth may be from the median gap. Lengths are squared, which keeps
// them exact.
import ./geometry { Segment }

pub type Percent = Int where 0 <= it <= 100

// A mesh is nearly square, unless it goes further to follow rails whose holes face each other.
pub const nearly_square_limit = 12
pub const facing_limit = 30

pub fn is_within(length_squared: Int, gap_squared: Int, limit: Percent) -> Bool {
  least = i128(gap_squared) * (100 - limit) * (100 - limit)
  most = i128(gap_squared) * (100 + limit) * (100 + limit)
  least <= i128(length_squared) * 100 * 100 <= most
}

// Whether any gap is further from the median than a nearly square mesh may be.
pub fn has_far_gap(rim: [Segment], gap_squared: Int) -> Bool {
  rim.any(edge => not is_within(edge.length_squared(), gap_squared, nearly_square_limit))
}

pub fn limit_for(rim: [Segment], gap_squared: Int) -> Percent {
  if has_far_gap(rim, gap_squared) { facing_limit } else { nearly_square_limit }
}

// Claims state the limits by these two, and not by the code above.
pub spec fn is_within_12_percent(length_squared: Int, gap_squared: Int) -> Bool {
  88 * 88 * gap_squared <= 100 * 100 * length_squared <= 112 * 112 * gap_squared
}

pub spec fn is_within_30_percent(length_squared: Int, gap_squared: Int) -> Bool {
  70 * 70 * gap_squared <= 100 * 100 * length_squared <= 130 * 130 * gap_squared
}
