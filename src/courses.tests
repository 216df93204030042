import ./samples

// Each course's ends, in millimetres.
fn ends(chair: Seat, heading: Heading) -> List<(Int, Int, Int, Int)> {
  pattern = mesh.fit(chair)
  find(chair, pattern, heading).map(course => {
    Segment { from, to } = course.segment(pattern.lines(heading))
    (from.x / 100, from.y / 100, to.x / 100, to.y / 100)
  })
}

test "no course lies along a rail, or just clips a corner" {
  chair = samples.square(3)
  expect ends(chair, :front_to_back) == [(12, 0, 12, 36), (24, 0, 24, 36)]
  expect ends(chair, :crosswise) == [(0, 12, 36, 12), (0, 24, 36, 24)]
  expect ends(chair, :from_back_left)
    == [(0, 18, 18, 36), (0, 6, 30, 36), (6, 0, 36, 30), (18, 0, 36, 18)]
  expect ends(chair, :from_back_right)
    == [(18, 0, 0, 18), (30, 0, 0, 30), (36, 6, 6, 36), (36, 18, 18, 36)]
}

test "a wider front adds short courses that start on the side rails" {
  found = ends(samples.trapezoid(), :front_to_back)
  expect found.size == 27
  expect found[0] == (-156, 216, -156, 288) and found[26] == (156, 216, 156, 288)
}

test "a notch in the back rail cuts a line in two" {
  chair = samples.frame([
    (0, 0, 2),
    (24, 0, 3),
    (24, 36, 2),
    (48, 36, 3),
    (48, 0, 2),
    (72, 0, 5),
    (72, 60, 6),
    (0, 60, 5),
  ])
  expect ends(chair, :crosswise).filter(course => course.1 <= 24)
    == [(0, 12, 24, 12), (0, 24, 24, 24), (48, 12, 72, 12), (48, 24, 72, 24)]
}
