// A course is a stretch of one of the mesh's lines that crosses the seat, and so needs a strand.
import ./geometry { Point, Segment }
import ./mesh { Heading, Lines, Mesh }
import ./seat { HoleId, Seat }

// A stretch that never gets this many pitches from the rim would only lie on the wood.
const min_clearance = 0.4

// Where a line meets the rim, which is on the edge from hole `edge` to the next.
pub data Landing { edge: HoleId, along: F64 }

// A rim that curves inward can cut one line into several courses, which `part` counts from 0.
pub data Course { part: Int, across: F64, start: Landing, end: Landing }

// Courses that lie side by side are next to each other in the result.
pub fn find(chair: Seat, pattern: Mesh, heading: Heading) -> List<Course> {
  (lines, rim) = (pattern.lines(heading), chair.rim())
  offsets = chair.holes.map(hole => lines.across(hole.at))
  first = line_before(offsets.min_by(it => it) else panic("a seat has holes"), lines)
  last = line_before(offsets.max_by(it => it) else panic("a seat has holes"), lines)
  var found = List<Course>()
  for line in first..=last {
    across = F64(line) * lines.spacing
    var part = 0

    // A line takes turns to enter the seat and to leave it.
    for pair in landings(rim, lines, across).chunks(2) {
      course = Course { part, across, start: pair[0], end: pair[1] }
      if course.clears(rim, lines, min_clearance * pattern.pitch()) {
        found.push(course)
        part += 1
      }
    }
  }

  found.sorted_by(course => course.part)
}

fn line_before(across: F64, lines: Lines) -> Int {
  (across / lines.spacing).floor().to_int() else panic("the spacing is above 0")
}

// A hole that's exactly on the line counts as past it, so there's always an even number of these.
fn landings(rim: [Segment], lines: Lines, across: F64) -> List<Landing> {
  var found = List<Landing>()
  for edge, side in rim {
    (before, after) = (lines.across(side.from) - across, lines.across(side.to) - across)
    if (before < 0.0) == (after < 0.0) { continue }
    (from, to) = (lines.along(side.from), lines.along(side.to))
    found.push(Landing { edge, along: from + (to - from) * before / (before - after) })
  }

  found.sorted_by(landing => landing.along)
}

fn Course.clears(self, rim: [Segment], lines: Lines, clearance: F64) -> Bool {
  [0.5, 0.3, 0.7, 0.15, 0.85].any(fraction => {
    point = lines.point(@start.along + (@end.along - @start.along) * fraction, @across)
    rim.all(edge => distance(point, edge) >= clearance)
  })
}

fn distance(point: Point, edge: Segment) -> F64 {
  (dx, dy) = (F64(edge.to.x - edge.from.x), F64(edge.to.y - edge.from.y))
  (x, y) = (F64(point.x - edge.from.x), F64(point.y - edge.from.y))
  nearest = ((x * dx + y * dy) / (dx * dx + dy * dy)).clamp(0.0, 1.0)
  (x - dx * nearest).hypot(y - dy * nearest)
}

// From rim to rim.
pub fn Course.segment(self, lines: Lines) -> Segment {
  Segment { from: lines.point(@start.along, @across), to: lines.point(@end.along, @across) }
}
