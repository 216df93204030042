import ./fitting
import ./planner
import ./report
import ./samples

fn front_to_back(chair: seat.Seat) -> Adjustments {
  of(planner.plan(chair, 8).woven, :first_front_to_back)
}

expect front_to_back(samples.square(6)) == Adjustments { early: [], shared: [], skipped: [] }

test "strands end early on the side rails, and not in the back corners" {
  expect front_to_back(samples.trapezoid()).early == [26, 32, 38, 78, 84, 90]
}

test "a strand whose hole is plugged shares the next one" {
  var holes = copy samples.square(8).holes
  holes[1].capacity = 0
  holes[0].capacity = 0
  chair = seat.Seat(holes)
  expect front_to_back(chair) == Adjustments { early: [], shared: [2], skipped: [] }
  expect report.text(planner.plan(chair, 8)).contains("    3 to  24   7.2°  shares 3\n")
}

test "a rail with a hole too many has one skipped" {
  chair = seat.parse(
    samples.frame_text([(0, 0, 4), (48, 0, 4), (48, 48, 4), (0, 48, 4)])
      .replace("\n24 0\n", "\n18 0\n24 0\n"),
    6,
  )
  expect front_to_back(chair) == Adjustments { early: [], shared: [], skipped: [2] }
  expect report.text(planner.plan(chair, 8)).contains("    5 to  11   0.0°\n  skips 3\n")
}

test "a strand ends early in a rail that's only just more along it than across it" {
  // The left rail is 44.97° from the front-to-back strands.
  chair = seat.parse("0 0\n10 0\n10 40\n-20 40\n-19.98 20\n-9.99 10", 6)
  woven = Weave(chair, fitting.fit(chair), 8)
  expect is_early(woven, :first_front_to_back, 5) and not is_early(woven, :first_crosswise, 5)
}
