import ./by_hand
import ./drawn { Canes, Chairs }
import ./fitting
import ./pictured { Ink, point }
import ./printed { Section }
import ./samples

fn expect_diagrams_to_match_the_plan(planned: Plan) {
  chair = planned.woven.chair
  var earlier = List<Text>()
  for index, section in printed.sections(planned) {
    layer = Layer.all[index]
    image = svg(planned, layer)
    strands =
      section.strands.map(it => pictured.points([chair.holes[it.from].at, chair.holes[it.to].at]))
    omitted = planned.omitted(layer).map(it => pictured.points([it.line.from, it.line.to]))
    expect image.contains("<title>{section.title}</title>")
    expect pictured.polylines(image, "strands") == strands
    expect pictured.polylines(image, "earlier").sorted() == earlier.sorted()
    expect pictured.polylines(image, "omitted") == omitted
      and omitted.size == section.omissions.size
    expect image.count("<polyline") == strands.size + earlier.size + omitted.size
    expect_holes_to_be_marked(chair, section, image)
    earlier.extend(strands)
  }
}

// Each hole's marks come just before its dot, and its number just after.
fn expect_holes_to_be_marked(chair: Seat, section: Section, image: Str) {
  parts = image.split_text("</text>").list()
  for id, hole in chair.holes {
    part = parts[id]
    expect part.contains("<circle cx=\"{hole.at.x}\" cy=\"{hole.at.y}\"")
      and part.ends_with(">{id + 1}")
    expect part.contains("class='early'") == section.strands.any(it => it.early.has(id))
    expect part.contains("class='shared'") == section.strands.any(it => it.shared.has(id))
    expect part.contains("class='skipped'") == section.skipped.has(id)
  }
}

test "the diagrams show just what's printed, on drawn seats" (chairs: Chairs) {
  for planned in chairs.plans() { expect_diagrams_to_match_the_plan(planned) }
}

test "the diagrams show just what's printed, on a full-size seat with a tight tolerance" {
  planned = planner.plan(samples.trapezoid(), 2)
  expect printed.sections(planned).all(section => section.strands.size > 20)
  expect_diagrams_to_match_the_plan(planned)
}

test "a diagram shows the earlier layers, the omitted strands and the marks" {
  expect pictured.polylines(
    svg(planner.plan(samples.square(3), 8), :second_front_to_back),
    "earlier",
  ).size == 4
  expect pictured.polylines(
    svg(planner.plan(samples.square(3, capacity: 0), 8), :first_crosswise),
    "omitted",
  ) == ["0,1200 3600,1200", "0,2400 3600,2400"]

  // The key has one of each mark.
  image = svg(planner.plan(samples.trapezoid(), 8), :first_front_to_back)
  expect image.count("class='early'") == 1 + 6
  expect image.count("class='skipped'") == 1 + 30
  expect image.count("class='shared'") == 1
}

test "hole numbers are outside the rim, whichever way round the holes are listed" {
  holes = samples.square(3).holes
  chair = Seat(each(holes, holes.reversed()))
  image = svg(planner.plan(chair, 8), :first_diagonal)
  number = chair.nearest_hole(Point { x: 1200, y: 0 }) + 1
  expect image.contains(
    `<text x="1200" y="-1056" font-size="576" text-anchor="middle">` + "{number}<"
  )
}

fn numbers_on(chair: Seat) -> List<Ink> {
  pictured.numbers(svg(planner.plan(chair, 8), :first_diagonal), chair)
}

// The pairs of holes whose numbers are printed over each other.
fn overprinted(chair: Seat) -> List<(Int, Int)> { overlapping(numbers_on(chair)) }

fn overlapping(numbers: [Ink]) -> List<(Int, Int)> {
  var found = List<(Int, Int)>()
  for second, b in numbers {
    for first, a in numbers[..second] {
      if a.covers(b) { found.push((first + 1, second + 1)) }
    }
  }

  found
}

test "the numbers can be read where a seat is notched for a back post" {
  outline = [(36, 0), (120, 0), (120, 120), (0, 120), (0, 36), (36, 36)]
  expect overprinted(seat.parse(samples.outline_text(outline), 6)) == []
}

type Cells = Int where 3 <= it <= 16
type Gap = Int where 840 <= it <= 1200

// A stepped seat whose bays are so many gaps wide and deep. The crosswise rails may be drilled
// closer than the others, and any hole may come first, so long numbers can fall on those rails.
fn crowded(bays: [(Cells, Cells); 3], gap: Gap, first: Size) -> Seat {
  even = seat.parse(samples.stepped_text(bays.map(((width, depth)) => (12 * width, 12 * depth))), 6)
  Seat(List.filled_by(even.holes.size, id => {
    hole = even.holes[even.step(id, first)]
    seat.Hole { ..hole, at: Point { x: hole.at.x / 1200 * gap, y: hole.at.y } }
  }))
}

test "a number finds room in a slot where both sides of the rim are taken" {
  expect overprinted(crowded([(4, 9), (3, 3), (3, 5)], 950, 0)) == []
}

test "each number is beside its hole, and clear of the other numbers and holes" (
  bays: [(Cells, Cells); 3],
  gap: Gap,
  first: u8,
) {
  chair = crowded(bays, gap, first)
  expect overprinted(chair) == []
  (pitch, numbers) = (fitting.fit(chair).pitch(), numbers_on(chair))
  for id, number in numbers {
    offsets = chair.holes.map(hole => (F64(hole.at.x) - number.x, F64(hole.at.y) - number.y))
    expect offsets[id].0.hypot(offsets[id].1) <= 1.1 * pitch
    expect offsets.all(((x, y)) => {
      x.abs() >= number.half_width + 0.13 * pitch or y.abs() >= number.half_height + 0.13 * pitch
    })
  }
}

fn expect_the_printed_loops(chair: Seat, pitch: F64, section: Section, image: Str) {
  var wanted = List<List<Point>>()
  for piece in section.pieces {
    for at in 1..piece.passes.size {
      ids = by_hand.loop_path(chair, piece.passes[at - 1].1, piece.passes[at].0)
        else panic("no loop")
      wanted.push(ids.map(id => chair.holes[id].at))
    }
  }

  shown = pictured.paths(image, "loop")
  expect shown.size == wanted.size
  for index, words in shown {
    stops = wanted[index]
    expect point(words[1]) == stops.first() and point(words[words.size - 1]) == stops.last()

    // After its start, a path has three words for each hole, and the second is beside that hole.
    expect words.size == 2 + 3 * stops.size
    for at, stop in stops {
      expect 0.4 * pitch < point(words[3 + 3 * at]).distance_to(stop) < 0.5 * pitch
    }
  }
}

fn expect_the_printed_starts(chair: Seat, pitch: F64, section: Section, image: Str) {
  (arrows, leaders, tags) =
    (pictured.paths(image, "start"), pictured.paths(image, "leader"), pictured.tags(image))
  expect [arrows.size, leaders.size, tags.size - 1].all(size => size == section.pieces.size)
  blanks = pictured.blanks(image)
  for index, piece in section.pieces {
    (from, to) = (chair.holes[piece.passes[0].0].at, chair.holes[piece.passes[0].1].at)
    (digits, tag) = tags[index]
    expect digits == "{piece.number}"
    expect leaders[index].join(" ") == "M {from.x},{from.y} L {tag.x},{tag.y}"

    // The arrow's tip is a little way along the first strand.
    tip = point(arrows[index][2])
    part = from.distance_to(tip) / from.distance_to(to)
    expect 0.5 * pitch < from.distance_to(tip) < pitch
    expect (F64(tip.x - from.x) - part * F64(to.x - from.x)).abs() <= 2.0
    expect (F64(tip.y - from.y) - part * F64(to.y - from.y)).abs() <= 2.0

    (x, y) = (0.3 * F64(from.x) + 0.7 * F64(tip.x), 0.3 * F64(from.y) + 0.7 * F64(tip.y))
    head = Ink { x, y, half_width: 0.2 * pitch, half_height: 0.2 * pitch }
    expect not blanks.any(blank => blank.covers(head))
  }
}

// Each tag is on the paper, between the key and the word "front", and covers no hole or number.
fn expect_tags_to_be_clear(chair: Seat, pitch: F64, image: Str) {
  paper = pictured.paper(image)
  (left, right) = (paper.x - paper.half_width, paper.x + paper.half_width)
  bottom = paper.y + paper.half_height
  var others = pictured.numbers(image, chair), tags = pictured.tags(image)
  (_, key) = tags.pop() else panic("the key has no tag")
  for hole in chair.holes {
    others.push(Ink {
      x: F64(hole.at.x),
      y: F64(hole.at.y),
      half_width: 0.4 * pitch,
      half_height: 0.4 * pitch,
    })
  }

  for (_, tag) in tags {
    expect not others.any(other => tag.covers(other))
    expect left < tag.x - tag.half_width and tag.x + tag.half_width < right
    expect key.y + key.half_height < tag.y - tag.half_height
    expect tag.y + tag.half_height < bottom - 1.1 * pitch
    others.push(tag)
  }
}

fn expect_diagrams_to_match_the_pieces(planned: Plan, routed: Routing) {
  (chair, pitch) = (planned.woven.chair, planned.woven.pattern.pitch())
  for index, section in printed.sections(planned, routed) {
    (image, plain) = (svg(planned, Layer.all[index], routed), svg(planned, Layer.all[index]))
    for group in ["earlier", "omitted", "strands"] {
      expect pictured.polylines(image, group) == pictured.polylines(plain, group)
    }

    expect_holes_to_be_marked(chair, section, image)
    expect_the_printed_loops(chair, pitch, section, image)
    expect_the_printed_starts(chair, pitch, section, image)
    expect_tags_to_be_clear(chair, pitch, image)
    expect image.contains(">loop under the rail<") and image.contains(">start of a piece")
    expect not plain.contains(piece_color)
  }
}

test "the diagrams show the printed pieces, on drawn seats" (chairs: Chairs, canes: Canes) {
  for planned in chairs.plans() {
    expect_diagrams_to_match_the_pieces(planned, canes.route(planned))
  }
}

test "the diagrams show the printed pieces, on ordinary seats" {
  planned = planner.plan(each(samples.trapezoid(), samples.circle(41), samples.comb()), 8)
  canes = Canes { spare: each(0, 1500), rail: 20, tail: 100 }
  expect_diagrams_to_match_the_pieces(planned, canes.route(planned))
}

test "loops bow away from the strands, whichever way round the holes are listed" {
  listed = samples.square(3).holes
  planned = planner.plan(Seat(each(listed, listed.reversed())), 8)
  routed = Canes { spare: 1500, rail: 0, tail: 0 }.route(planned)
  expect pictured.paths(svg(planned, :first_front_to_back, routed), "loop")
      .map(words => words.join(" "))
    == ["M 1200,3600 Q 1200,4152 1800,4152 Q 2400,4152 2400,3600"]
}

test "the paper grows where narrow teeth crowd the tags off the seat" {
  planned = planner.plan(samples.comb(teeth: 13, width: 12, depth: 144), 8)
  routed = Canes { spare: 0, rail: 200, tail: 0 }.route(planned)
  expect_diagrams_to_match_the_pieces(planned, routed)
  usual = Sheet.around(planned.woven, margin: 3)
  expect pictured.tags(svg(planned, :first_crosswise, routed))
    .any(((_, tag)) => tag.y > F64(usual.bottom))
}

test "where pieces crowd a small seat, no tag's line runs through another hole" {
  planned = planner.plan(seat.parse(samples.small_tapered_text, 6), 8)
  routed = Canes { spare: 0, rail: 20, tail: 100 }.route(planned)
  for words in pictured.paths(svg(planned, each(Layer.all), routed), "leader") {
    (from, to) = (point(words[1]), point(words[3]))
    for hole in planned.woven.chair.holes {
      detour = from.distance_to(hole.at) + hole.at.distance_to(to) - from.distance_to(to)
      expect hole.at == from or detour > 50.0
    }
  }
}

test "making way for the arrows prints no hole's number over another" (
  bays: [(Cells, Cells); 3],
  gap: Gap,
  first: u8,
  layer: Layer,
) {
  planned = planner.plan(crowded(bays, gap, first), 8)
  image = svg(planned, layer, Canes { spare: 0, rail: 200, tail: 0 }.route(planned))
  expect overlapping(pictured.numbers(image, planned.woven.chair)) == []
}
