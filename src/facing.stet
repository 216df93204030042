// Finds the spacing of opposite rails whose holes face each other.
part of fitting

// A hole may be drilled half a millimetre off, so two holes may disagree by twice that.
const drilling_slack = geometry.units_per_mm

// The lines through the holes of opposite rails, if on each side of the seat more than half of the
// gaps go from one line to the next.
fn facing_ruling(rim: [Segment], gap_squared: Int, position: fn(Point) -> Int) -> Ruling? {
  claim if result is some(ruling) {
    is_within_30_percent(ruling.pitch * ruling.pitch, gap_squared)
  }

  // These are the rails that run more across the lines than along them.
  edges = rim.filter(edge => 2 * advance(edge, position).pow(2) > edge.length_squared())
  spans = edges.map(edge => advance(edge, position).abs()).sorted()
  usual_span = try spans.get(spans.size / 2)
  least = usual_span - drilling_slack
  pitches = List
    .filled_by(2 * drilling_slack + 1, step => geometry.Coordinate(least + step))
    .filter(pitch => pitch > 0 and is_near(pitch * pitch, gap_squared, max_facing_stretch))

  usual =
    edges.filter(edge => (advance(edge, position).abs() - usual_span).abs() <= 2 * drilling_slack)
  whole = ruling_from(usual, edges, pitches, position)
  if spans.all(span => (span - usual_span).abs() <= drilling_slack) { return whole }

  // The holes after an odd gap are out of step with those before it, and pull the lines off both.
  // Then lines that are fitted to just one even run of each rail keep far closer to it.
  runs = (evenest_run(edges, -1, position) else return whole)
    + (evenest_run(edges, 1, position) else return whole)
  even = ruling_from(runs, edges, pitches, position) else return whole
  if whole is some(ruling) and miss(ruling, runs, position) <= 2 * miss(even, runs, position) {
    return ruling
  }

  even
}

// A curve at a corner would pull the lines off the other holes. So the fit to `seed` only serves to
// find the even part of the rails.
fn ruling_from(
  seed: [Segment],
  edges: [Segment],
  pitches: [geometry.Coordinate],
  position: fn(Point) -> Int,
) -> Ruling? {
  claim if result is some(ruling) { pitches.has(ruling.pitch) }

  rough = try closest_ruling(seed, pitches, position)
  ruling = try closest_ruling(edges_in_step(rough, edges, position), pitches, position)

  // The rim goes one way along a rail, and comes back along the opposite one.
  in_step = edges_in_step(ruling, edges, position)
  is_followed = [-1, 1].all(way => {
    2 * in_step.count(edge => advance(edge, position).sign() == way)
      > edges.count(edge => advance(edge, position).sign() == way)
  })

  if is_followed { ruling } else { none }
}

// Just over half of the edges that go one way, one after another and as evenly spaced as can be
// found. It's none if even those are further off than drilling explains.
fn evenest_run(edges: [Segment], way: Int, position: fn(Point) -> Int) -> List<Segment>? {
  rail = edges
    .filter(edge => advance(edge, position).sign() == way)
    .sorted_by(edge => way * position(edge.from))
  size = rail.size / 2 + 1
  errors =
    List.filled_by(rail.size + 1 - size, start => unevenness(rail[start..start + size], position))
  best = try errors.find_min_by(error => error)
  if errors[best] <= drilling_slack { copy rail[best..best + size] } else { none }
}

// How far a hole is, at most, from where even gaps between the run's ends would put it.
fn unevenness(run: [Segment], position: fn(Point) -> Int) -> Int {
  (first, last) = (position(run[0].from), position(run[run.size - 1].to))
  var worst = 0
  for index, edge in run {
    worst = max(worst, (position(edge.from) - first - (last - first) * index / run.size).abs())
  }

  worst
}

fn advance(edge: Segment, position: fn(Point) -> Int) -> Int {
  position(edge.to) - position(edge.from)
}

fn closest_ruling(
  edges: [Segment],
  pitches: [geometry.Coordinate],
  position: fn(Point) -> Int,
) -> Ruling? {
  claim if result is some(ruling) { pitches.has(ruling.pitch) }

  if edges.is_empty() { return none }
  fits = pitches.map(pitch => fit_at_pitch(edges, pitch, position))
  fits.max_by(candidate => candidate.score)?.ruling
}

// The edges that go from one line to the next.
fn edges_in_step(ruling: Ruling, edges: [Segment], position: fn(Point) -> Int) -> List<Segment> {
  // A pitch is rounded by up to half a unit. That adds up from the middle of a rail to its end,
  // which is a quarter of the edges.
  slack = drilling_slack + edges.size / 8
  edges.filter(edge => {
    from = line_at(ruling, position(edge.from), slack) else return false
    to = line_at(ruling, position(edge.to), slack) else return false
    (to - from).abs() == 1
  })
}

// The number of the nearest line, if it's no further away than `slack`.
fn line_at(ruling: Ruling, position: Int, slack: Int) -> Int? {
  line = (position - ruling.offset + ruling.pitch / 2).floor_div(ruling.pitch)
  if (position - ruling.offset - line * ruling.pitch).abs() <= slack { line } else { none }
}

// How far an end of the edges is from the nearest line, at most.
fn miss(ruling: Ruling, edges: [Segment], position: fn(Point) -> Int) -> Int {
  var worst = 0
  for edge in edges {
    for end in [edge.from, edge.to] {
      beyond = (position(end) - ruling.offset).floor_mod(ruling.pitch)
      worst = max(worst, min(beyond, ruling.pitch - beyond))
    }
  }

  worst
}
