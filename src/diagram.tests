import ./samples

test "a diagram joins the holes that the printed plan names" {
  planned = planner.plan(samples.trapezoid(), 2)
  layer = each(Layer.all)
  section = report.text(planned).split_text("\nLayer ").get(layer.number()) else panic("six layers")
  var printed = List<Text>()
  for text_line in section.lines() {
    [from, "to", to, ..] = text_line.words().list() else continue
    ends =
      [from, to].map(word => planned.woven.chair.holes[(word.to_int() else panic("a hole")) - 1].at)
    printed.push(ends.map(at => "{at.x},{at.y}").join(" "))
  }

  image = svg(planned, layer)
  expect printed.size > 20 and samples.polylines(image, "strands") == printed
  expect samples.polylines(image, "omitted").size == section.count("omitted near")
}

test "a diagram shows the earlier layers, the omitted strands and the marks" {
  expect samples.polylines(
    svg(planner.plan(samples.square(3), 8), :second_front_to_back),
    "earlier",
  ).size == 4
  expect samples.polylines(
    svg(planner.plan(samples.square(3, capacity: 0), 8), :first_crosswise),
    "omitted",
  ) == ["0,1200 3600,1200", "0,2400 3600,2400"]

  // The key has one of each mark.
  image = svg(planner.plan(samples.trapezoid(), 8), :first_front_to_back)
  expect image.count("class='early'") == 1 + 6
  expect image.count("class='skipped'") == 1 + 30
  expect image.count("class='shared'") == 1
}

test "hole numbers are outside the rim, whichever way round the holes are listed" {
  holes = samples.square(3).holes
  chair = Seat(each(holes, holes.reversed()))
  image = svg(planner.plan(chair, 8), :first_diagonal)
  number = chair.nearest_hole(Point { x: 1200, y: 0 }) + 1
  expect image.contains(
    `<text x="1200" y="-1056" font-size="576" text-anchor="middle">` + "{number}<"
  )
}
