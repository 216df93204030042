// Fits lines to opposite rails whose holes face each other, within 30% of the median gap.
import ./geometry
import ./mesh { Ruling }
import ./spans { Span, fit_at_pitch }
import ./stretch { facing_limit, is_within_30_percent }

// A hole may be drilled half a millimetre off, so two holes may disagree by twice that.
const drilling_slack = geometry.units_per_mm

// The lines through the holes of opposite rails, if on each side of the seat more than half of the
// gaps go from one line to the next.
pub fn fit(rim: [Span], gap_squared: Int) -> Ruling? {
  claim if result is some(ruling) {
    is_within_30_percent(ruling.pitch * ruling.pitch, gap_squared)
  }

  rails = rim.filter(span => span.is_across)
  usual_size = try rails.map(span => span.size()).sorted().get(rails.size / 2)
  pitches = pitches_near(usual_size, gap_squared)
  usual = rails.filter(span => (span.size() - usual_size).abs() <= 2 * drilling_slack)
  whole = follow(rails, usual, pitches)

  // The holes after an odd gap are out of step with those before it, and pull `whole` off both. So
  // lines are also fitted to one even run of each rail, and win if they keep far closer to it.
  has_odd_gap = rails.any(span => (span.size() - usual_size).abs() > drilling_slack)
  if has_odd_gap
      and even_runs(rails) is some(runs)
      and follow(rails, runs, pitches) is some(by_runs)
      and is_far_closer(by_runs, whole, runs) {
    return by_runs
  }

  whole
}

// Every pitch that drilling could have turned into `size`, and that's within the limit.
fn pitches_near(size: Int, gap_squared: Int) -> List<geometry.Coordinate> {
  claim every pitch in result { is_within_30_percent(pitch * pitch, gap_squared) }

  List
    .filled_by(2 * drilling_slack + 1, step => geometry.Coordinate(size - drilling_slack + step))
    .filter(pitch => pitch > 0 and stretch.is_within(pitch * pitch, gap_squared, facing_limit))
}

// Whether `ruling` misses the holes of `runs` by less than half as much as any rival does.
fn is_far_closer(ruling: Ruling, rival: Ruling?, runs: [Span]) -> Bool {
  other = rival else return true
  2 * miss(ruling, runs) < miss(other, runs)
}

// The lines that follow more than half of each rail, if there are any. A curve at a corner would
// pull them off the other holes, so the fit to `seed` only serves to find the rails' even part.
fn follow(rails: [Span], seed: [Span], pitches: [geometry.Coordinate]) -> Ruling? {
  claim if result is some(ruling) { pitches.has(ruling.pitch) }

  rough = try closest_ruling(seed, pitches)
  ruling = try closest_ruling(in_step(rough, rails), pitches)
  followed = in_step(ruling, rails)
  is_followed = [-1, 1].all(way => {
    2 * followed.count(span => span.way() == way) > rails.count(span => span.way() == way)
  })

  if is_followed { ruling } else { none }
}

fn closest_ruling(edges: [Span], pitches: [geometry.Coordinate]) -> Ruling? {
  claim if result is some(ruling) { pitches.has(ruling.pitch) }

  if edges.is_empty() { return none }
  fits = pitches.map(pitch => fit_at_pitch(edges, pitch))
  fits.max_by(candidate => candidate.score)?.ruling
}

// The evenest run of one rail and that of the other, if both have one.
fn even_runs(rails: [Span]) -> List<Span>? {
  (try evenest_run(rails, -1)) + (try evenest_run(rails, 1))
}

// Just over half of the spans that go one way, one after another and as evenly spaced as can be
// found. It's none if even those are further off than drilling explains.
fn evenest_run(rails: [Span], way: Int) -> List<Span>? {
  rail = rails.filter(span => span.way() == way).sorted_by(span => way * span.from)
  size = rail.size / 2 + 1
  errors = List.filled_by(rail.size + 1 - size, start => unevenness(rail[start..start + size]))
  best = try errors.find_min_by(error => error)
  if errors[best] <= drilling_slack { copy rail[best..best + size] } else { none }
}

// How far a hole is, at most, from where even gaps between the run's ends would put it.
fn unevenness(run: [Span]) -> Int {
  (first, last) = (run[0].from, run[run.size - 1].to)
  var worst = 0
  for index, span in run {
    worst = max(worst, (span.from - first - (last - first) * index / run.size).abs())
  }

  worst
}

// The spans that go from one line to the next.
fn in_step(ruling: Ruling, rails: [Span]) -> List<Span> {
  // A pitch is rounded by up to half a unit. That adds up from the middle of a rail to its end,
  // which is a quarter of the spans.
  slack = drilling_slack + rails.size / 8
  rails.filter(span => {
    from = line_at(ruling, span.from, slack) else return false
    to = line_at(ruling, span.to, slack) else return false
    (to - from).abs() == 1
  })
}

// The number of the nearest line, if it's no further away than `slack`.
fn line_at(ruling: Ruling, position: Int, slack: Int) -> Int? {
  line = (position - ruling.offset + ruling.pitch / 2).floor_div(ruling.pitch)
  if (position - ruling.offset - line * ruling.pitch).abs() <= slack { line } else { none }
}

// How far a hole of `runs` is from the nearest line, at most.
fn miss(ruling: Ruling, runs: [Span]) -> Int {
  var worst = 0
  for span in runs {
    for end in [span.from, span.to] {
      beyond = (end - ruling.offset).floor_mod(ruling.pitch)
      worst = max(worst, min(beyond, ruling.pitch - beyond))
    }
  }

  worst
}
