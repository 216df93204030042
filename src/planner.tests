import ./samples

fn pairs(planned: Plan, layer: Layer) -> List<(HoleId, HoleId)> {
  planned.woven.layer(layer).map(strand => (strand.from, strand.to))
}

fn reasons(planned: Plan, layer: Layer) -> List<Reason> {
  planned.omitted(layer).map(omission => omission.reason)
}

test "on a square, the straight layers join opposite holes" {
  planned = plan(samples.square(4), 0)
  expect pairs(planned, each(Layer.first_front_to_back, Layer.second_front_to_back))
    == [(1, 11), (2, 10), (3, 9)]
  expect pairs(planned, each(Layer.first_crosswise, Layer.second_crosswise))
    == [(15, 5), (14, 6), (13, 7)]
  expect planned.omissions == []
}

test "where the front is wider, the outer strands end early on the side rails" {
  planned = plan(samples.trapezoid(), 0)
  expect pairs(planned, :first_front_to_back)[..4] == [(78, 71), (84, 70), (90, 69), (0, 68)]
  expect planned.omitted(:first_front_to_back) == []
}

test "a strand that can't meet the tolerance is left out, with the best angle that it had" {
  chair = samples.frame([(0, 0, 4), (48, 0, 4), (50, 48, 4), (2, 48, 4)])
  expect reasons(plan(chair, 2.3), :first_front_to_back)
    == List.filled(3, Reason.refused(:leans(2.4)))
  expect reasons(plan(chair, 2.4), :first_front_to_back) == []
}

test "a plugged hole is skipped if the tolerance allows, and is blamed if it doesn't" {
  var holes = copy samples.square(8).holes
  holes[4].capacity = 0
  chair = Seat(holes)
  expect pairs(plan(chair, 8), :first_front_to_back).size == 7
  expect reasons(plan(chair, 1), :first_front_to_back) == [:refused(:full(4))]
}

test "a stretch of rail with no holes leaves a course without a strand" {
  chair = samples.frame([(0, 0, 2), (24, 0, 1), (72, 0, 2), (96, 0, 8), (96, 96, 8), (0, 96, 8)])
  expect reasons(plan(chair, 8), :first_front_to_back) == [:no_holes]
}
