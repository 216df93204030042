import ./by_hand
import ./drawn
import ./model { Ruled, rounding, spot }
import ./printed
import ./samples
import ./weave { Strand }

fn pairs(planned: Plan, layer: Layer) -> List<(HoleId, HoleId)> {
  planned.woven.layer(layer).map(strand => (strand.from, strand.to))
}

fn reasons(planned: Plan, layer: Layer) -> List<Text> {
  printed.sections(planned)[Int(layer)].omissions.map(omission => omission.why)
}

test "on a square, the straight layers join opposite holes" {
  planned = plan(samples.square(4), 0)
  expect pairs(planned, each(Layer.first_front_to_back, Layer.second_front_to_back))
    == [(1, 11), (2, 10), (3, 9)]
  expect pairs(planned, each(Layer.first_crosswise, Layer.second_crosswise))
    == [(15, 5), (14, 6), (13, 7)]
  expect planned.omissions == []
}

test "where the front is wider, the outer strands end early on the side rails" {
  planned = plan(samples.trapezoid(), 0)
  expect pairs(planned, :first_front_to_back)[..4] == [(78, 71), (84, 70), (90, 69), (0, 68)]
  expect planned.omitted(:first_front_to_back) == []
}

test "a strand that can't meet the tolerance is left out, with the best angle that it had" {
  chair = samples.frame([(0, 0, 4), (48, 0, 4), (50, 48, 4), (2, 48, 4)])
  expect reasons(plan(chair, 2.3), :first_front_to_back)
    == List.filled(3, "the straightest pair of holes is 2.4° off")
  expect reasons(plan(chair, 2.4), :first_front_to_back) == []
}

test "a plugged hole is skipped if the tolerance allows, and is blamed if it doesn't" {
  var holes = copy samples.square(8).holes
  holes[4].capacity = 0
  chair = Seat(holes)
  expect pairs(plan(chair, 8), :first_front_to_back).size == 7
  expect reasons(plan(chair, 1), :first_front_to_back) == ["hole 5 is full"]
}

test "a stretch of rail with no holes leaves a course without a strand" {
  chair = samples.frame([(0, 0, 2), (24, 0, 1), (72, 0, 2), (96, 0, 8), (96, 96, 8), (0, 96, 8)])
  expect reasons(plan(chair, 8), :first_front_to_back) == ["no pair of holes is within reach"]
}

test "a clash with a strand between other holes is still called a crossing" {
  chair = seat.parse("-25 -17\n-19 -21\n7 24\n4 24\n-3 12\n-11 17", 6)
  expect reasons(plan(chair, 20), :first_diagonal) == ["it would cross another strand"]
}

// Works from the holes' positions, without the weave's own measures.
fn expect_safe_to_weave(planned: Plan) {
  (holes, pattern) = (planned.woven.chair.holes, planned.woven.pattern)
  diagonal = F64(pattern.rows.pitch).atan2(F64(pattern.columns.pitch)).to_degrees()
  var ends = List.filled(holes.size, 0)
  for layer in Layer.all {
    bearing = [90.0, 0.0, 90.0, 0.0, diagonal, 180.0 - diagonal][Int(layer)]
    strands = planned.woven.layer(layer)
    for index, strand in strands {
      (from, to) = (holes[strand.from].at, holes[strand.to].at)
      angle = F64(to.y - from.y).atan2(F64(to.x - from.x)).to_degrees()
      off = min((angle - bearing).abs(), (angle + 360.0 - bearing).abs())
      expect off <= F64(planned.woven.tolerance.units) / 10.0 + 1e-9
      ends[strand.from] += 1
      ends[strand.to] += 1
      for other in strands[..index] {
        line = Segment { from: holes[other.from].at, to: holes[other.to].at }
        expect not line.crosses(Segment { from, to })
      }
    }
  }

  for id, hole in holes { expect ends[id] <= hole.capacity }
}

fn expect_nothing_needlessly_omitted(planned: Plan) {
  woven = planned.woven
  for layer in Layer.all {
    for index, course in courses.find(woven.chair, woven.pattern, layer.heading) {
      laid = woven.layer(layer).count(strand => strand.course == index)
      omitted = planned.omitted(layer).count(omission => omission.course == index)
      expect laid + omitted == 1
      options = choices.for_course(woven.chair, woven.pattern, layer, index, course)
      expect laid == 1 or options.all(choice => woven.refusal(choice.strand) is not none)
    }
  }
}

fn expect_omissions_to_be_true(planned: Plan) {
  sections = printed.sections(planned)
  for layer in Layer.all {
    section = sections[Int(layer)]
    for index, omission in planned.omitted(layer) {
      expect_omission_to_be_true(
        planned.woven,
        omission,
        section.omissions[index].why,
        section.strands,
      )
    }
  }
}

// Judges an omission by the model's reach and angles, and by the strands of the layers up to its
// own. `why` is what's printed for it, and `listed` is what's printed for its layer.
fn expect_omission_to_be_true(
  woven: Weave,
  omission: Omission,
  why: Str,
  listed: [printed.StrandLine],
) {
  (chair, layer) = (woven.chair, omission.layer)
  course = courses.find(chair, woven.pattern, layer.heading)[omission.course]
  expect omission.line == course.segment(woven.pattern.lines(layer.heading))
  for (near, end) in [(omission.near.0, omission.line.from), (omission.near.1, omission.line.to)] {
    distances = chair.holes.map(hole => spot(hole.at).distance_to(spot(end)))
    expect distances.all(distance => distances[near] <= distance + 1e-6)
  }

  // choices.tests holds these to the pairs in reach. They're used here for where each would bend.
  options = choices.for_course(woven.chair, woven.pattern, layer, omission.course, course)
    .map(choice => choice.strand)
  ruled = Ruled(woven.pattern, layer.heading)
  for (from, to) in ruled.pairs_in_reach(chair, course, omission.line, -rounding) {
    strand = options.first_where(it => it.from == from and it.to == to) else panic("not offered")
    expect obstacles(woven, strand) != []
  }

  least = options.map(strand => tenths_off(woven, strand)).min()
  straightest = options.filter(strand => tenths_off(woven, strand) == least)
  match omission.reason {
    :no_holes => expect options == [] and why == "no pair of holes is within reach"
    :refused(_, refusal) => {
      stopped = straightest.filter(strand => obstacles(woven, strand).has(refusal))
      expect stopped.any(strand => why == true_words(strand, refusal, listed))
    }
  }
}

// What the repairer should be told of an obstacle, given the strands that the layer lists.
fn true_words(strand: Strand, obstacle: Refusal, listed: [printed.StrandLine]) -> Text {
  match obstacle {
    :leans(lean) => "the straightest pair of holes is {lean}° off"
    :full(hole) => "hole {hole + 1} is full"
    :crosses => {
      for line in listed {
        if Set.of([line.from, line.to]) == Set.of([strand.from, strand.to]) {
          return "another strand already joins {line.from + 1} and {line.to + 1}"
        }
      }

      "it would cross another strand"
    }
  }
}

fn tenths_off(woven: Weave, strand: Strand) -> Int {
  holes = woven.chair.holes
  line = Segment { from: holes[strand.from].at, to: holes[strand.to].at }
  degrees = Ruled(woven.pattern, strand.layer.heading).lean(line)
  (degrees * 10.0 - 1e-9).ceil().to_int() else panic("an angle is finite")
}

// Every reason why a strand couldn't be added, just after its layer was woven.
fn obstacles(woven: Weave, strand: Strand) -> List<Refusal> {
  holes = woven.chair.holes
  laid = woven.strands.filter(other => Int(other.layer) <= Int(strand.layer))
  var found = List<Refusal>()
  lean = Degrees.units(tenths_off(woven, strand))
  if lean > woven.tolerance { found.push(:leans(lean)) }
  for hole in [strand.from, strand.to] {
    ends = laid.count(other => other.from == hole or other.to == hole)
    if ends >= holes[hole].capacity { found.push(:full(hole)) }
  }

  if laid.any(other => other.layer == strand.layer and touches(holes, other, strand)) {
    found.push(:crosses)
  }

  found
}

// geometry.tests holds `crosses` to a solved answer.
fn touches(holes: [seat.Hole], a: Strand, b: Strand) -> Bool {
  [first, second] = [a, b].map(it => [holes[it.from].at, it.run.from, it.run.to, holes[it.to].at])
    else panic("there are two")
  for (i, j) in [(0, 1), (1, 2), (2, 3)] {
    for (k, l) in [(0, 1), (1, 2), (2, 3)] {
      piece = Segment { from: first[i], to: first[j] }
      if piece.crosses(Segment { from: second[k], to: second[l] }) { return true }
    }
  }

  first[1..3].any(bend => second.has(bend))
    or second[1..3].any(bend => first.has(bend))
    or Segment { from: first[0], to: first[3] }.crosses(Segment { from: second[0], to: second[3] })
}

test "no pair in reach would take an omitted strand, and its place and reason are true" (
  chairs: drawn.Chairs,
) {
  for planned in chairs.plans() { expect_omissions_to_be_true(planned) }
}

type Hollow = Int where 300 <= it <= 1800

// Drawn seats seldom have a strand that's only stopped by its neighbors.
test "the reasons are true where the back rail curves inward" (
  columns: Gaps,
  rows: Gaps,
  hollow: Hollow,
) {
  (width, depth) = (12 * (columns + 3), 12 * (rows - 1))
  outline = samples.outline_text([(0, 0), (width, 0), (width, depth), (0, depth)])
  var holes = copy seat.parse(outline, 6).holes
  for edit hole in holes[..columns + 3] {
    x = hole.at.x / 100
    hole.at.y = 4 * hollow * x * (width - x) / (width * width)
  }

  expect_omissions_to_be_true(plan(Seat(holes), 8))
}

test "the rules hold on drawn seats" (chairs: drawn.Chairs) {
  for planned in chairs.plans() {
    expect_safe_to_weave(planned)
    expect_nothing_needlessly_omitted(planned)
  }
}

// The octagons only show if each strand is held on the line that it was laid for, all the way but
// for the bends into its holes.
fn expect_strands_to_keep_to_the_mesh(woven: Weave) {
  for layer in Layer.all {
    ruled = Ruled(woven.pattern, layer.heading)
    wanted = courses.find(woven.chair, woven.pattern, layer.heading)
    for strand in woven.layer(layer) {
      course = wanted[strand.course].segment(woven.pattern.lines(layer.heading))
      line = ruled.nearest_line(course.from)
      expect ruled.line_under(strand.run) == line
      expect ruled.pairs_in_reach(woven.chair, wanted[strand.course], course, rounding)
        .has((strand.from, strand.to))

      (from, to) = (woven.chair.holes[strand.from].at, woven.chair.holes[strand.to].at)
      (start, end) = (ruled.along(spot(from)), ruled.along(spot(to)))
      (held_from, held_to) = (ruled.along(spot(strand.run.from)), ruled.along(spot(strand.run.to)))
      expect start - rounding <= held_from <= held_to <= end + rounding
      expect held_from - start <= 0.4 * ruled.pitch() + ruled.aside(line, from).abs() + rounding
      expect end - held_to <= 0.4 * ruled.pitch() + ruled.aside(line, to).abs() + rounding
    }
  }
}

test "each strand is held on its own line of the mesh, on drawn seats" (chairs: drawn.Chairs) {
  for planned in chairs.plans() { expect_strands_to_keep_to_the_mesh(planned.woven) }
}

test "the rules hold where lines are cut into many courses" {
  planned = plan(samples.comb(), each(0, 8, 45))
  expect_safe_to_weave(planned)
  expect_nothing_needlessly_omitted(planned)
  expect_strands_to_keep_to_the_mesh(planned.woven)
  expect_omissions_to_be_true(planned)
}

type Gaps = Int where 3 <= it <= 9
type Pitch = Int where 100 <= it <= 3000
type Position = Int where -900_000 <= it <= 900_000

// In thousandths. Whichever of the two spacings is the median gap, the other is within 30% of it.
type Stretch = Int where -230 <= it <= 300

test "an evenly drilled rectangle of any size and place gets a perfect pattern" (
  columns: Gaps,
  rows: Gaps,
  width: Pitch,
  stretch: Stretch,
  left: Position,
  back: Position,
) {
  depth = each(Int(width), max(width + width * stretch / 1000, 100))
  chair = samples.even_rectangle(columns, rows, width, depth, geometry.Point { x: left, y: back })
  planned = plan(chair, each(0, 8))
  expect planned.woven.pattern.columns.pitch == width and planned.woven.pattern.rows.pitch == depth
  expect Layer.all.map(layer => planned.woven.layer(layer).size)
    == [columns - 1, rows - 1, columns - 1, rows - 1, columns + rows - 2, columns + rows - 2]
  for strand in planned.woven.strands.filter(
    it => it.layer.heading is :front_to_back | :crosswise
  ) {
    line = Ruled(planned.woven.pattern, strand.layer.heading).line_under(strand.taut(chair.holes))
    expect line is not none
  }

  expect_no_lean_share_or_omission(planned)
}

type ManyGaps = Int where 1 <= it <= 42

// These are in thousandths of a millimetre, so the holes' positions get rounded.
type FineGap = Int where 1100 <= it <= 23_000
type FinePosition = Int where -8_700_000 <= it <= 8_700_000

// This leaves room for rounding to move the median gap.
type FineStretch = Int where -220 <= it <= 280

test "an even rectangle's diagonals join every pair of holes but the right-hand one" (
  columns: ManyGaps,
  rows: ManyGaps,
  gap: FineGap,
  stretch: FineStretch,
  origin: (FinePosition, FinePosition),
  first_hole: u8,
  is_reversed: Bool,
) {
  width = F64(gap) / 1000.0
  depth = max(width * (1.0 + F64(stretch) / 1000.0), 1.1)
  text = samples.rectangle_text(
    List.filled(columns, width),
    List.filled(rows, depth),
    left: F64(origin.0) / 1000.0,
    back: F64(origin.1) / 1000.0,
  )

  holes = seat.parse(text, 6).holes
  way = if is_reversed { -1 } else { 1 }
  listed = List.filled_by(holes.size, id => (Int(first_hole) + way * id).floor_mod(holes.size))
  planned = plan(Seat(listed.map(id => holes[id])), 8)
  for index, layer in [Layer.first_diagonal, :second_diagonal] {
    expect pairs(planned, layer).map(((from, to)) => (listed[from], listed[to]))
      == by_hand.diagonals(columns, rows)[index]
  }

  expect planned.omissions == []
  for section in printed.sections(planned) {
    expect section.skipped == [] and section.strands.all(strand => strand.shared == [])
  }
}

type Capacity = Int where 0 <= it <= 7
type Tolerance = Int where 0 <= it <= 45

// This goes for spacings that the mesh can't follow, too.
test "an even rectangle gets the same strands wherever it's measured from" (
  columns: Gaps,
  rows: Gaps,
  width: ChairPitch,
  depth: ChairPitch,
  left: Position,
  back: Position,
  capacity: Capacity,
  tolerance: Tolerance,
) {
  [here, there] = [(0, 0), (left, back)].map(((x, y)) => {
    chair = samples.even_rectangle(columns, rows, width, depth, geometry.Point { x, y }, capacity)
    planned = plan(chair, Degrees.units(10 * tolerance))
    Layer.all.map(layer => pairs(planned, layer))
  }) else panic("there are two")

  expect here == there
}

fn expect_no_lean_share_or_omission(planned: Plan) {
  expect planned.omissions == []
  for section in printed.sections(planned) {
    expect section.strands.all(strand => strand.lean == 0 and strand.shared == [])
  }
}

type ChairPitch = Int where 800 <= it <= 2000
type Flare = Int where 0 <= it <= 200
type Slip = Int where -50 <= it <= 50

// In thousandths. This leaves room for the taper and the drilling to move the median gap.
type TaperedStretch = Int where -200 <= it <= 250

fn expect_a_strand_for_each_facing_pair(planned: Plan, columns: Int, rows: Int) {
  last = planned.woven.chair.holes.size - 1
  facing = List.filled_by(rows - 1, row => (HoleId(last - row), HoleId(columns + 1 + row)))
  expect pairs(planned, :first_crosswise) == facing and pairs(planned, :second_crosswise) == facing
}

test "a full-size rectangle of two spacings is woven hole to hole" {
  planned = plan(samples.even_rectangle(24, 22, 1270, 1590), 8)
  expect planned.woven.pattern.columns.pitch == 1270 and planned.woven.pattern.rows.pitch == 1590
  expect_a_strand_for_each_facing_pair(planned, 24, 22)
  expect_no_lean_share_or_omission(planned)
}

test "a tapered chair's facing holes are joined, though they're drilled a little off" (
  columns: Gaps,
  rows: Gaps,
  width: ChairPitch,
  stretch: TaperedStretch,
  flare: Flare,
  slips: [(Slip, Slip); 13],
) {
  scale = each(1, 3)
  var holes =
    samples.tapered(scale * columns, scale * rows, width, width + width * stretch / 1000, flare)
  for index, edit hole in holes {
    (dx, dy) = slips[index % slips.size]
    hole.at = geometry.Point { x: hole.at.x + dx, y: hole.at.y + dy }
  }

  expect_a_strand_for_each_facing_pair(plan(Seat(holes), 8), scale * columns, scale * rows)
}

test "an ordinary seat is woven in full, and both strands of a pair use the same holes" {
  planned = plan(each(samples.trapezoid(), samples.square(20), samples.circle(80)), 8)
  expect_safe_to_weave(planned)
  expect_strands_to_keep_to_the_mesh(planned.woven)
  expect planned.omissions == []
  expect pairs(planned, :first_front_to_back) == pairs(planned, :second_front_to_back)
  expect pairs(planned, :first_crosswise) == pairs(planned, :second_crosswise)
}
