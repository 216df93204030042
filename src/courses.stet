// A course is a stretch of one of the mesh's lines that crosses the seat, and so needs a strand.
import ./geometry { Segment }
import ./layers { Heading }
import ./mesh { Lines, Mesh }
import ./seat { HoleId, Seat }

// A stretch that never gets this many pitches from the rim would only lie on the wood.
const min_clearance = 0.4

// Where a line meets the rim, which is on the edge from hole `edge` to the next.
pub data Landing { edge: HoleId, along: F64 }

// A rim that curves inward can cut one line into several courses, which `part` counts from 0.
pub data Course { part: Int, across: F64, start: Landing, end: Landing }

// Courses that lie side by side are next to each other in the result.
pub fn find(chair: Seat, pattern: Mesh, heading: Heading) -> List<Course> {
  (lines, rim) = (pattern.lines(heading), chair.rim())
  offsets = chair.holes.map(hole => lines.across(hole.at))
  first = line_before(offsets.min_by(it => it) else panic("a seat has holes"), lines)
  last = line_before(offsets.max_by(it => it) else panic("a seat has holes"), lines)
  var found = List<Course>()
  for line in first..=last {
    across = F64(line) * lines.spacing
    var part = 0

    // A line takes turns to enter the seat and to leave it.
    for pair in landings(rim, lines, across).chunks(2) {
      course = Course { part, across, start: pair[0], end: pair[1] }
      if course.clears(rim, lines, min_clearance * pattern.pitch()) {
        found.push(course)
        part += 1
      }
    }
  }

  found.sorted_by(course => course.part)
}

fn line_before(across: F64, lines: Lines) -> Int {
  (across / lines.spacing).floor().to_int() else panic("the spacing is above 0")
}

// A hole that's exactly on the line counts as past it, so there's always an even number of these.
fn landings(rim: [Segment], lines: Lines, across: F64) -> List<Landing> {
  var found = List<Landing>()
  for edge, side in rim {
    (before, after) = (lines.across(side.from) - across, lines.across(side.to) - across)
    if (before < 0.0) == (after < 0.0) { continue }
    (from, to) = (lines.along(side.from), lines.along(side.to))
    found.push(Landing { edge, along: from + (to - from) * before / (before - after) })
  }

  found.sorted_by(landing => landing.along)
}

// Whether any point of the course is `clearance` or more from the whole rim.
fn Course.clears(self, rim: [Segment], lines: Lines, clearance: F64) -> Bool {
  on_wood = rim.filter_map(edge => stretch_near(edge, lines, @across, clearance))
  var reached = @start.along
  for (from, to) in on_wood.sorted_by(stretch => stretch.0) {
    if from > reached { break }
    reached = max(reached, to)
  }

  reached < @end.along
}

// From where to where a line is nearer than `radius` to an edge, or none if it never is.
fn stretch_near(edge: Segment, lines: Lines, across: F64, radius: F64) -> (F64, F64)? {
  (before, after) = (lines.across(edge.from) - across, lines.across(edge.to) - across)
  if min(before, after) >= radius or max(before, after) <= -radius { return none }
  (start, end) = (lines.along(edge.from), lines.along(edge.to))

  // Slide a circle along the edge. It covers the line furthest each way when it's at an end of the
  // edge, or when the line passes through the point of the circle that's square to the edge.
  var centers: List<(F64, F64)> = [(start, before), (end, after)]
  offset = radius * (end - start) / edge.length()
  for aside in [-offset, offset] {
    if min(before, after) < aside < max(before, after) {
      centers.push((start + (end - start) * (aside - before) / (after - before), aside))
    }
  }

  var from = F64.infinity(), to = -F64.infinity()
  for (along, aside) in centers {
    if aside.abs() > radius { continue }
    half_chord = (radius * radius - aside * aside).sqrt()
    from = min(from, along - half_chord)
    to = max(to, along + half_chord)
  }

  if from < to { (from, to) } else { none }
}

// From rim to rim.
pub fn Course.segment(self, lines: Lines) -> Segment {
  Segment { from: lines.point(@start.along, @across), to: lines.point(@end.along, @across) }
}
