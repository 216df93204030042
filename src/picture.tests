import ./drawn
import ./pictured
import ./printed
import ./samples

fn expect_the_printed_strands(planned: Plan) {
  (image, holes) = (svg(planned), planned.woven.chair.holes)
  var all_paths = List<Text>(), all_runs = List<Text>()
  for index, section in printed.sections(planned) {
    strands = planned.woven.layer(Layer.all[index])
    var paths = List<Text>()
    for place, line in section.strands {
      run = strands[place].run
      paths.push(pictured.points([holes[line.from].at, run.from, run.to, holes[line.to].at]))
      all_runs.push(pictured.points([run.from, run.to]))
    }

    expect pictured.polylines(image, "layer-{index + 1}") == paths
    all_paths.extend(paths)
  }

  // Outlines and the parts that come to the top are drawn too, but only along those strands.
  for rest in image.split_text("<polyline points=").list()[1..] {
    points = rest[1..].cut(rest[0]).0
    expect all_paths.has(points) or all_runs.has(points)
  }
}

test "the picture shows the printed strands, each held on its run, on drawn seats" (
  chairs: drawn.Chairs,
) {
  for planned in chairs.plans() { expect_the_printed_strands(planned) }
}

test "the picture shows the printed strands, on a full-size seat with a tight tolerance" {
  expect_the_printed_strands(planner.plan(samples.trapezoid(), 2))
}

// Whether the strand's dashes cover a point of its run.
fn is_on_top(woven: Weave, strand: Strand, x: geometry.Coordinate, y: geometry.Coordinate) -> Bool {
  on_top = surfacing(Sheet.around(woven, 0), woven.pattern, strand) else return false
  periods = on_top.phase + strand.run.from.distance_to(Point { x, y }) / on_top.period
  (periods - periods.round()).abs() * on_top.period <= on_top.length / 2.0
}

test "the strands go over and under as cane does" {
  woven = planner.plan(samples.square(4), 8).woven

  // This runs down x = 24 mm, and the pair that it meets at y = 24 mm is 1.2 mm to either side.
  upright = woven.layer(:first_front_to_back)[1]
  expect is_on_top(woven, upright, 2400, 2520) and not is_on_top(woven, upright, 2400, 2280)

  // Both diagonals pass (18, 24), on a crosswise pair. Next they meet a front-to-back pair.
  (first, second) = (woven.layer(:first_diagonal)[2], woven.layer(:second_diagonal)[2])
  expect is_on_top(woven, first, 1800, 2400) and not is_on_top(woven, first, 2400, 3000)
  expect not is_on_top(woven, second, 1800, 2400) and is_on_top(woven, second, 1200, 3000)
}
