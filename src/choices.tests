import ./drawn
import ./fitting
import ./model { Ruled, rounding }
import ./samples

fn expect_the_pairs_in_reach(chair: Seat) {
  pattern = fitting.fit(chair)
  for layer in Layer.all {
    ruled = Ruled(pattern, layer.heading)
    for index, course in courses.find(chair, pattern, layer.heading) {
      segment = course.segment(pattern.lines(layer.heading))
      offered =
        for_course(chair, pattern, layer, index, course).map(it => (it.strand.from, it.strand.to))
      surely = ruled.pairs_in_reach(chair, course, segment, -rounding)
      perhaps = ruled.pairs_in_reach(chair, course, segment, rounding)
      expect surely.filter(pair => offered.count(it => it == pair) != 1) == []
      expect offered.filter(pair => not perhaps.has(pair)) == []
    }
  }
}

test "the choices are just the pairs in reach, on drawn seats" (chairs: drawn.Chairs) {
  for chair in chairs.seats() { expect_the_pairs_in_reach(chair) }
}

test "the choices are just the pairs in reach, on ordinary seats" {
  expect_the_pairs_in_reach(each(samples.trapezoid(), samples.square(6), samples.circle(41)))
}

test "where holes are crowded, the reach stops at the third on each side" {
  // The back rail has a hole every 2 mm from 17 to 31, and the line at 24 is halfway along them.
  chair = samples.frame([
    (0, 0, 1),
    (12, 0, 1),
    (17, 0, 7),
    (31, 0, 1),
    (36, 0, 5),
    (96, 0, 8),
    (96, 96, 8),
    (0, 96, 8),
  ])
  pattern = fitting.fit(chair)
  course = courses.find(chair, pattern, :front_to_back)[1]
  starts =
    for_course(chair, pattern, :first_front_to_back, 1, course).map(choice => choice.strand.from)
  expect Set.of(starts.map(hole => chair.holes[hole].at.x / 100))
    == Set.of([19, 21, 23, 25, 27, 29])
}
