// Fits lines to the whole rim, within 12% of the median gap. This suits a seat of any shape.
import ./geometry { nearest_unit }
import ./mesh { Ruling }
import ./spans { Fit, Span, fit_at_pitch }
import ./stretch { is_within_12_percent, nearly_square_limit }

// At this rate, a stretch of 10% costs a fit 0.3 of its score.
const stretch_charge = 30.0

pub fn fit(rim: [Span], gap_squared: Int) -> Ruling {
  claim is_within_12_percent(result.pitch * result.pitch, gap_squared)

  usual_gap = F64(gap_squared).sqrt()
  fits = pitches_to_try(gap_squared).map(pitch => fit_at_pitch(rim, pitch))

  // Stretching flattens the octagons, so it has to earn its place. Only the peaks compete, or that
  // charge would pull a pitch that fits exactly a little off its holes.
  var peaks = List<Fit>()
  for step, candidate in fits {
    neighbors = fits[max(step - 1, 0)..min(step + 2, fits.size)]
    if neighbors.all(other => other.score <= candidate.score) { peaks.push(candidate) }
  }

  best = peaks.max_by(peak => worth(peak, usual_gap)) else panic("the highest score is a peak")
  if worth(best, usual_gap) > 0.0 { return best.ruling }

  // No peak pays for its stretch, as where opposite rails disagree at every pitch.
  plainest = fits.min_by(candidate => stretch_of(candidate, usual_gap).abs())
    else panic("the peaks are fits")
  plainest.ruling
}

fn stretch_of(candidate: Fit, usual_gap: F64) -> F64 {
  F64(candidate.ruling.pitch) / usual_gap - 1.0
}

fn worth(candidate: Fit, usual_gap: F64) -> F64 {
  candidate.score - stretch_charge * stretch_of(candidate, usual_gap).powi(2)
}

// In rising order, with none twice. Where holes are under 100 mm apart, it's every pitch that's
// allowed, so one that fits them exactly can't be missed.
fn pitches_to_try(gap_squared: Int) -> List<geometry.Coordinate> {
  claim every pitch in result { is_within_12_percent(pitch * pitch, gap_squared) }

  usual_gap = nearest_unit(F64(gap_squared).sqrt())
  stride = 1 + usual_gap / (100 * geometry.units_per_mm)

  // These go a little past the limit each way, and the exact test drops the extra ones.
  steps = usual_gap * nearly_square_limit / 100 / stride + 2
  pitches =
    List.filled_by(2 * steps + 1, step => geometry.Coordinate(usual_gap + (step - steps) * stride))

  pitches.filter(pitch => stretch.is_within(pitch * pitch, gap_squared, nearly_square_limit))
}
