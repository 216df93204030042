import ./drawn
import ./samples

fn pairs(planned: Plan, layer: Layer) -> List<(HoleId, HoleId)> {
  planned.woven.layer(layer).map(strand => (strand.from, strand.to))
}

fn reasons(planned: Plan, layer: Layer) -> List<Reason> {
  planned.omitted(layer).map(omission => omission.reason)
}

test "on a square, the straight layers join opposite holes" {
  planned = plan(samples.square(4), 0)
  expect pairs(planned, each(Layer.first_front_to_back, Layer.second_front_to_back))
    == [(1, 11), (2, 10), (3, 9)]
  expect pairs(planned, each(Layer.first_crosswise, Layer.second_crosswise))
    == [(15, 5), (14, 6), (13, 7)]
  expect planned.omissions == []
}

test "where the front is wider, the outer strands end early on the side rails" {
  planned = plan(samples.trapezoid(), 0)
  expect pairs(planned, :first_front_to_back)[..4] == [(78, 71), (84, 70), (90, 69), (0, 68)]
  expect planned.omitted(:first_front_to_back) == []
}

test "a strand that can't meet the tolerance is left out, with the best angle that it had" {
  chair = samples.frame([(0, 0, 4), (48, 0, 4), (50, 48, 4), (2, 48, 4)])
  expect reasons(plan(chair, 2.3), :first_front_to_back)
    == List.filled(3, Reason.refused(:leans(2.4)))
  expect reasons(plan(chair, 2.4), :first_front_to_back) == []
}

test "a plugged hole is skipped if the tolerance allows, and is blamed if it doesn't" {
  var holes = copy samples.square(8).holes
  holes[4].capacity = 0
  chair = Seat(holes)
  expect pairs(plan(chair, 8), :first_front_to_back).size == 7
  expect reasons(plan(chair, 1), :first_front_to_back) == [:refused(:full(4))]
}

test "a stretch of rail with no holes leaves a course without a strand" {
  chair = samples.frame([(0, 0, 2), (24, 0, 1), (72, 0, 2), (96, 0, 8), (96, 96, 8), (0, 96, 8)])
  expect reasons(plan(chair, 8), :first_front_to_back) == [:no_holes]
}

// Works from the holes' positions, without the weave's own measures.
fn expect_safe_to_weave(planned: Plan) {
  (holes, pattern) = (planned.woven.chair.holes, planned.woven.pattern)
  diagonal = F64(pattern.rows.pitch).atan2(F64(pattern.columns.pitch)).to_degrees()
  var ends = List.filled(holes.size, 0)
  for layer in Layer.all {
    bearing = [90.0, 0.0, 90.0, 0.0, diagonal, 180.0 - diagonal][Int(layer)]
    strands = planned.woven.layer(layer)
    for index, strand in strands {
      (from, to) = (holes[strand.from].at, holes[strand.to].at)
      angle = F64(to.y - from.y).atan2(F64(to.x - from.x)).to_degrees()
      off = min((angle - bearing).abs(), (angle + 360.0 - bearing).abs())
      expect off <= F64(planned.woven.tolerance.units) / 10.0 + 1e-9
      ends[strand.from] += 1
      ends[strand.to] += 1
      for other in strands[..index] {
        line = Segment { from: holes[other.from].at, to: holes[other.to].at }
        expect not line.crosses(Segment { from, to })
      }
    }
  }

  for id, hole in holes { expect ends[id] <= hole.capacity }
}

fn expect_nothing_needlessly_omitted(planned: Plan) {
  woven = planned.woven
  for layer in Layer.all {
    for index, course in courses.find(woven.chair, woven.pattern, layer.heading) {
      laid = woven.layer(layer).count(strand => strand.course == index)
      omitted = planned.omitted(layer).count(omission => omission.course == index)
      expect laid + omitted == 1
      options = choices.for_course(woven, layer, index, course)
      expect laid == 1 or options.all(choice => woven.refusal(choice.strand) is not none)
    }
  }
}

test "the rules hold on drawn seats" (chairs: drawn.Chairs) {
  for planned in chairs.plans() {
    expect_safe_to_weave(planned)
    expect_nothing_needlessly_omitted(planned)
  }
}

test "an ordinary seat is woven in full, and both strands of a pair use the same holes" {
  planned = plan(each(samples.trapezoid(), samples.square(20), samples.circle(80)), 8)
  expect_safe_to_weave(planned)
  expect planned.omissions == []
  expect pairs(planned, :first_front_to_back) == pairs(planned, :second_front_to_back)
  expect pairs(planned, :first_crosswise) == pairs(planned, :second_crosswise)
}
