// Finds the spacing of opposite rails whose holes face each other.
part of mesh

// A hole may be drilled half a millimetre off, so two holes may disagree by twice that.
const drilling_slack = geometry.units_per_mm

// The lines through the holes of opposite rails, if on each side of the seat more than half of the
// gaps go from one line to the next.
fn facing_ruling(rim: [Segment], gap_squared: Int, position: fn(Point) -> Int) -> Ruling? {
  claim if result is some(ruling) {
    is_within_30_percent(ruling.pitch * ruling.pitch, gap_squared)
  }

  // These are the rails that run more across the lines than along them.
  edges = rim.filter(edge => 2 * advance(edge, position).pow(2) > edge.length_squared())
  spans = edges.map(edge => advance(edge, position).abs()).sorted()
  usual_span = try spans.get(spans.size / 2)
  least = usual_span - drilling_slack
  pitches = List
    .filled_by(2 * drilling_slack + 1, step => geometry.Coordinate(least + step))
    .filter(pitch => pitch > 0 and is_near(pitch * pitch, gap_squared, max_facing_stretch))

  // An odd gap or a curve at a corner would pull the lines off the other holes. So the first fit
  // only serves to find the even part of the rails.
  usual =
    edges.filter(edge => (advance(edge, position).abs() - usual_span).abs() <= 2 * drilling_slack)
  rough = try closest_ruling(usual, pitches, position)
  ruling = try closest_ruling(rough.edges_in_step(edges, position), pitches, position)

  // The rim goes one way along a rail, and comes back along the opposite one.
  in_step = ruling.edges_in_step(edges, position)
  is_followed = [-1, 1].all(way => {
    2 * in_step.count(edge => advance(edge, position).sign() == way)
      > edges.count(edge => advance(edge, position).sign() == way)
  })

  if is_followed { ruling } else { none }
}

fn advance(edge: Segment, position: fn(Point) -> Int) -> Int {
  position(edge.to) - position(edge.from)
}

fn closest_ruling(
  edges: [Segment],
  pitches: [geometry.Coordinate],
  position: fn(Point) -> Int,
) -> Ruling? {
  claim if result is some(ruling) { pitches.has(ruling.pitch) }

  if edges.is_empty() { return none }
  fits = pitches.map(pitch => fit_at_pitch(edges, pitch, position))
  fits.max_by(candidate => candidate.score)?.ruling
}

// The edges that go from one line to the next.
fn Ruling.edges_in_step(self, edges: [Segment], position: fn(Point) -> Int) -> List<Segment> {
  // A pitch is rounded by up to half a unit. That adds up from the middle of a rail to its end,
  // which is a quarter of the edges.
  slack = drilling_slack + edges.size / 8
  edges.filter(edge => {
    from = @line_at(position(edge.from), slack) else return false
    to = @line_at(position(edge.to), slack) else return false
    (to - from).abs() == 1
  })
}

// The number of the nearest line, if it's no further away than `slack`.
fn Ruling.line_at(self, position: Int, slack: Int) -> Int? {
  line = (position - @offset + @pitch / 2).floor_div(@pitch)
  if (position - @offset - line * @pitch).abs() <= slack { line } else { none }
}
