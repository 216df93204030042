import ./drawn
import ./fitting
import ./model { Ruled, rounding, spot }
import ./samples

// Each course's ends, in millimetres.
fn ends(chair: Seat, heading: Heading) -> List<(Int, Int, Int, Int)> {
  pattern = fitting.fit(chair)
  find(chair, pattern, heading).map(course => {
    Segment { from, to } = course.segment(pattern.lines(heading))
    (from.x / 100, from.y / 100, to.x / 100, to.y / 100)
  })
}

test "no course lies along a rail, or just clips a corner" {
  chair = samples.square(3)
  expect ends(chair, :front_to_back) == [(12, 0, 12, 36), (24, 0, 24, 36)]
  expect ends(chair, :crosswise) == [(0, 12, 36, 12), (0, 24, 36, 24)]
  expect ends(chair, :from_back_left)
    == [(0, 18, 18, 36), (0, 6, 30, 36), (6, 0, 36, 30), (18, 0, 36, 18)]
  expect ends(chair, :from_back_right)
    == [(18, 0, 0, 18), (30, 0, 0, 30), (36, 6, 6, 36), (36, 18, 18, 36)]
}

test "a wider front adds short courses that start on the side rails" {
  found = ends(samples.trapezoid(), :front_to_back)
  expect found.size == 27
  expect found[0] == (-156, 216, -156, 288) and found[26] == (156, 216, 156, 288)
}

test "a notch in the back rail cuts a line in two" {
  chair = samples.frame([
    (0, 0, 2),
    (24, 0, 3),
    (24, 36, 2),
    (48, 36, 3),
    (48, 0, 2),
    (72, 0, 5),
    (72, 60, 6),
    (0, 60, 5),
  ])
  expect ends(chair, :crosswise).filter(course => course.1 <= 24)
    == [(0, 12, 24, 12), (0, 24, 24, 24), (48, 12, 72, 12), (48, 24, 72, 24)]
}

test "a line that hugs a rail for most of its length still needs a strand where it's clear" {
  outline = [(0, 0), (360, 0), (360, 48), (324, 48), (324, 15), (0, 15)]
  chair = seat.parse(samples.outline_text(outline), 6)
  expect ends(chair, :crosswise).count(course => course.0 == 0 and course.2 == 360) == 1
}

test "a line that's only just clear of a slanting rail needs a strand" {
  chair = samples.frame([(0, 0, 6), (96, 0, 4), (96, 96, 1), (48, 96, 1), (-37, 96, 4)])
  expect_the_needed_courses(chair, each(Heading.all))
}

// A point on one of the mesh's lines, and how far inside the rim it is.
data Sounding { along: F64, depth: F64 }

// Walks a line from one side of the seat to the other. It takes steps as short as `finest` wherever
// the depth is close to 0 or to `clearance`, so it can't step over either.
fn soundings(chair: Seat, ruled: Ruled, line: Int, clearance: F64, finest: F64) -> List<Sounding> {
  positions = chair.holes.map(hole => ruled.along(spot(hole.at))).sorted_by(along => along)
  var found = List<Sounding>(), along = positions[0]
  while along <= positions[positions.size - 1] {
    depth = ruled.spot_on(line, along).depth(chair)
    found.push(Sounding { along, depth })
    along += max(min(depth.abs(), (depth - clearance).abs()), finest)
  }

  found
}

// Every point of the mesh that's clear of the wood is on one course. Every course is on a line of
// the mesh, runs from rim to rim without leaving the seat, and gets clear of the wood.
fn expect_the_needed_courses(chair: Seat, heading: Heading) {
  pattern = fitting.fit(chair)
  ruled = Ruled(pattern, heading)
  (clearance, finest) = (0.4 * ruled.pitch(), 0.02 * ruled.pitch())
  var spans = Map<Int, List<(F64, F64)>>()
  for course in find(chair, pattern, heading) {
    segment = course.segment(pattern.lines(heading))
    line = ruled.line_under(segment) else panic("a course is off the mesh")
    (from, to) = (spot(segment.from), spot(segment.to))
    expect from.distance_to_edge(chair, course.start.edge) <= rounding
    expect to.distance_to_edge(chair, course.end.edge) <= rounding
    spans.get_or_insert(line, []).push((ruled.along(from), ruled.along(to)))
  }

  lines = chair.holes.map(hole => ruled.nearest_line(hole.at)).sorted()
  for line in lines[0]..=lines[lines.size - 1] {
    walked = soundings(chair, ruled, line, clearance, finest)
    on_line = spans.swap_remove(line) else []
    for point in walked.filter(point => point.depth > clearance + rounding) {
      expect on_line.count(((from, to)) => from <= point.along <= to) == 1
    }

    for (from, to) in on_line {
      depths = walked.filter(point => from <= point.along <= to).map(point => point.depth)
      expect depths.all(depth => depth >= -rounding)
      expect depths.any(depth => depth >= clearance - finest - rounding)
    }
  }

  expect spans.is_empty()
}

test "the courses are just the lines that need a strand, on drawn seats" (chairs: drawn.Chairs) {
  for chair in chairs.seats() {
    for heading in Heading.all { expect_the_needed_courses(chair, heading) }
  }
}

test "the courses are just the lines that need a strand, on ordinary seats" {
  chair = each(samples.trapezoid(), samples.square(6), samples.circle(41))
  expect_the_needed_courses(chair, each(Heading.all))
}

// Drawn seats seldom cut a line more than once.
test "a line that enters the seat many times gets a course each time" {
  expect ends(samples.comb(), :crosswise).count(course => course.1 == 48) == 4
  expect_the_needed_courses(samples.comb(), each(Heading.all))
}
