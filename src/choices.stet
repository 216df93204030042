// The pairs of holes that a course's strand could end in, and how much each would spoil the mesh.
import ./courses { Course, Landing }
import ./geometry { Segment }
import ./layers { Layer }
import ./mesh { Lines, Mesh }
import ./seat { HoleId, Seat }
import ./weave { Strand }

// A strand reaches far enough sideways to share its neighbor's hole. This is in course spacings.
const reach_across = 1.25

// If both ends reached that far, the strand would take its neighbor's place. So its middle has to
// stay closer. A diagonal's holes are often half a spacing to one side at both ends.
const reach_at_middle = 0.75

// How many pitches before or after the rim a strand may end.
const reach_along = 2.0

// A cost of 1 is about as bad as one end that's a whole course out of line.
pub data Choice { strand: Strand, cost: F64 }

// A hole, how far along the course it is, and how far across from it.
data End { hole: HoleId, along: F64, aside: F64, cost: F64 }

// Returns the cheapest first. Some may be choices that the weave would refuse.
pub fn for_course(
  chair: Seat,
  pattern: Mesh,
  layer: Layer,
  index: Size,
  course: Course,
) -> List<Choice> {
  claim every choice in result {
    choice.strand.layer == layer and choice.strand.course == index
  }

  (lines, pitch) = (pattern.lines(layer.heading), pattern.pitch())
  ends = ends_near(chair, lines, pitch, course.across, course.end)
  var found = List<Choice>()
  for from in ends_near(chair, lines, pitch, course.across, course.start) {
    for to in ends {
      middle_aside = (from.aside + to.aside).abs() / 2.0
      if from.along >= to.along or middle_aside > reach_at_middle * lines.spacing { continue }
      run = held_stretch(lines, pitch, course.across, from, to)
      strand = Strand { layer, course: index, from: from.hole, to: to.hole, run }
      lean = F64(pattern.lean(layer.heading, strand.taut(chair.holes)).units) / 10.0
      cost = from.cost + to.cost + (lean / 10.0).powi(2)
      found.push(Choice { strand, cost })
    }
  }

  found.sorted_by(choice => choice.cost)
}

fn ends_near(chair: Seat, lines: Lines, pitch: F64, across: F64, landing: Landing) -> List<End> {
  var found = List<End>()
  for steps in -2..=3 {
    hole = chair.step(landing.edge, steps)
    if found.any(end => end.hole == hole) { continue }
    at = chair.holes[hole].at
    (along, aside) = (lines.along(at), lines.across(at) - across)
    (off_across, off_along) = (aside.abs() / lines.spacing, (along - landing.along).abs() / pitch)
    if off_across <= reach_across and off_along <= reach_along {
      found.push(End { hole, along, aside, cost: off_across.powi(2) + 0.1 * off_along.powi(2) })
    }
  }

  found
}

// The further a hole is to one side, the longer the strand takes to bend from it onto its course.
fn held_stretch(lines: Lines, pitch: F64, across: F64, from: End, to: End) -> Segment {
  middle = (from.along + to.along) / 2.0
  start = min(from.along + 0.4 * pitch + from.aside.abs(), middle)
  end = max(to.along - 0.4 * pitch - to.aside.abs(), middle)
  Segment { from: lines.point(start, across), to: lines.point(end, across) }
}
