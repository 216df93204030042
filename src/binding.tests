import ./by_hand
import ./drawn
import ./fitting
import ./planner
import ./printed
import ./report
import ./samples

fn unwoven(chair: seat.Seat) -> Weave { Weave(chair, fitting.fit(chair), 8) }

test "stitches start at the first hole, and don't go past the last" {
  expect plan(unwoven(samples.square(3)), 3)
    == Binding { length: 144, stitches: [0, 3, 6, 9], omitted: [] }
  expect plan(unwoven(samples.square(1)), 3).stitches == [0, 3]
  expect plan(unwoven(samples.square(1)), 10).stitches == [0]
}

test "each gap is rounded up by itself, even at a plugged hole, and the last one counts" {
  chair = seat.parse("0 0\n10.1 0 0\n20.2 0\n0 30", 6)
  expect plan(unwoven(chair), each(1, 10)).length == 11 + 11 + 37 + 30
}

test "a stitch needs room for both of its ends, and an omitted one doesn't move the others" {
  chair = seat.parse("0 0 0\n12 0\n24 0 1\n24 12\n24 24 2\n12 24 0\n0 24\n0 12", 6)
  expect plan(unwoven(chair), 2) == Binding { length: 96, stitches: [4, 6], omitted: [0, 2] }
}

test "the ends of all six layers count against a stitch" {
  // A corner has one end, and the middle of a rail has four.
  roomy = plan(planner.plan(samples.square(4, 6), 8).woven, 2)
  expect roomy.stitches == [0, 2, 4, 6, 8, 10, 12, 14] and roomy.omitted == []
  tight = plan(planner.plan(samples.square(4, 5), 8).woven, 2)
  expect tight.stitches == [0, 4, 8, 12] and tight.omitted == [2, 6, 10, 14]
}

test "the plan gains just the binding that's worked out by hand" (
  chairs: drawn.Chairs,
  step: Step,
) {
  for planned in chairs.plans() {
    added = by_hand.binding_text(planned.woven.chair, printed.sections(planned), step)
    expect report.text(planned, bound: plan(planned.woven, step)) == report.text(planned) + added
  }
}
