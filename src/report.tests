import ./samples

expect ranges([0, 3, 4, 5, 6, 8, 9]) == "1, 4-7, 9-10"

fn front_to_back(chair: seat.Seat) -> Adjustments {
  adjustments(planner.plan(chair, 8).woven, :first_front_to_back)
}

expect front_to_back(samples.square(6)) == Adjustments { early: [], shared: [], skipped: [] }

test "strands end early on the side rails, and not in the back corners" {
  expect front_to_back(samples.trapezoid()).early == [26, 32, 38, 78, 84, 90]
}

test "a strand whose hole is plugged shares the next one" {
  var holes = copy samples.square(8).holes
  holes[1].capacity = 0
  holes[0].capacity = 0
  chair = seat.Seat(holes)
  expect front_to_back(chair) == Adjustments { early: [], shared: [2], skipped: [] }
  expect text(planner.plan(chair, 8)).contains("    3 to  24   7.2°  shares 3\n")
}

test "a rail with a hole too many has one skipped" {
  chair = seat.parse(
    samples.frame_text([(0, 0, 4), (48, 0, 4), (48, 48, 4), (0, 48, 4)])
      .replace("\n24 0\n", "\n18 0\n24 0\n"),
    6,
  )
  expect front_to_back(chair) == Adjustments { early: [], shared: [], skipped: [2] }
  expect text(planner.plan(chair, 8)).contains("    5 to  11   0.0°\n  skips 3\n")
}

test "each kind of omission says where and why" {
  line = geometry.Segment { from: geometry.Point { x: 0, y: 0 }, to: geometry.Point { x: 0, y: 9 } }
  (reason, words) = each(
    (planner.Reason.no_holes, "no pair of holes is within reach"),
    (planner.Reason.refused(:leans(9.5)), "the straightest pair of holes is 9.5° off"),
    (planner.Reason.refused(:full(3)), "hole 4 is full"),
    (planner.Reason.refused(:crosses), "it would cross another strand"),
  )
  omission = Omission { layer: :first_diagonal, course: 0, line, near: (3, 10), reason }
  expect omission_line(omission) == "  omitted near 4 to 11: {words}\n"
}
