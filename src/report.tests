import ./cutting
import ./drawn
import ./fitting
import ./model { Ruled }
import ./printed { Section }
import ./samples

expect ranges([0, 3, 4, 5, 6, 8, 9]) == "1, 4-7, 9-10"

test "each kind of omission says where and why" {
  line = geometry.Segment { from: geometry.Point { x: 0, y: 0 }, to: geometry.Point { x: 0, y: 9 } }
  chair = samples.square(4)
  var woven = Weave(chair, fitting.fit(chair), 8)
  laid = Strand { layer: :first_front_to_back, course: 0, from: 1, to: 11, run: line }
  expect woven.lay(laid)
  expect woven.lay(Strand { ..laid, layer: :second_front_to_back, from: 2, to: 10 })

  (reason, words) = each(
    (planner.Reason.no_holes, "no pair of holes is within reach"),
    (planner.Reason.refused(laid, :leans(9.5)), "the straightest pair of holes is 9.5° off"),
    (planner.Reason.refused(laid, :full(3)), "hole 4 is full"),
    (clash_between(laid, 1, 11), "another strand already joins 2 and 12"),
    (clash_between(laid, 11, 1), "another strand already joins 2 and 12"),
    (clash_between(laid, 1, 10), "it would cross another strand"),
    (clash_between(laid, 2, 10), "it would cross another strand"),
  )
  omission = Omission { layer: laid.layer, course: 1, line, near: (3, 10), reason }
  expect omission_line(woven, omission) == "  omitted near 4 to 11: {words}\n"
}

fn clash_between(like: Strand, from: HoleId, to: HoleId) -> planner.Reason {
  :refused(Strand { ..like, course: 1, from, to }, :crosses)
}

// Works out each note from the pairs that were printed, by its definition in NOTES.md.
fn expect_notes_to_be_true(woven: Weave, layer: Layer, section: Section) {
  holes = woven.chair.holes
  ends = section.strands.flat_map(strand => [strand.from, strand.to])
  for strand in section.strands {
    own = [strand.from, strand.to]
    expect strand.shared == own.filter(hole => ends.count(end => end == hole) >= 2)
    expect strand.early == own.filter(hole => rail_runs_along(woven, layer, hole))
  }

  var skipped = List<HoleId>()
  for hole in 0..holes.size {
    if ends.is_empty() or ends.has(hole) { continue }
    around = List.filled_by(holes.size, steps => HoleId((hole + steps) % holes.size))
    (after, before) =
      (around.first_where(it => ends.has(it)), around.last_where(it => ends.has(it)))
    both_start = [before, after].all(it => section.strands.any(strand => strand.from == it))
    both_finish = [before, after].all(it => section.strands.any(strand => strand.to == it))
    if both_start or both_finish { skipped.push(hole) }
  }

  expect section.skipped == skipped
}

fn rail_runs_along(woven: Weave, layer: Layer, hole: HoleId) -> Bool {
  if layer is :first_diagonal | :second_diagonal { return false }
  holes = woven.chair.holes
  [holes.size - 1, 1].all(steps => {
    rail = geometry.Segment { from: holes[hole].at, to: holes[(hole + steps) % holes.size].at }
    Ruled(woven.pattern, layer.heading).lean(rail) < 45.0 - 1e-9
  })
}

// Each strand and omission is printed once, under its own layer, and nothing else is.
fn expect_the_whole_plan(planned: Plan, layer: Layer, section: Section) {
  woven = planned.woven
  strands = woven.strands.filter(it => it.layer == layer).sorted_by(it => it.course)
  expect section.strands.map(it => (it.from, it.to)) == strands.map(it => (it.from, it.to))
  for strand in section.strands {
    (from, to) = (woven.chair.holes[strand.from].at, woven.chair.holes[strand.to].at)
    degrees = Ruled(woven.pattern, layer.heading).lean(geometry.Segment { from, to })
    expect degrees - 1e-9 <= F64(strand.lean.units) / 10.0 < degrees + 0.1 + 1e-9
  }

  omissions = planned.omissions.filter(it => it.layer == layer)
  expect section.omissions.size == omissions.size
  for index, omission in omissions {
    expect section.omissions[index].near == omission.near
    expect omission_line(woven, omission).ends_with(": {section.omissions[index].why}\n")
  }

  expect section.title
    == "Layer {Int(layer) + 1}, {layer.title}: {tally(strands.size, omissions.size)}"
}

fn expect_report_to_be_true(planned: Plan) {
  sections = printed.sections(planned)
  expect sections.size == 6
  for layer in Layer.all {
    expect_the_whole_plan(planned, layer, sections[Int(layer)])
    expect_notes_to_be_true(planned.woven, layer, sections[Int(layer)])
  }
}

test "all that's printed is true, on drawn seats" (chairs: drawn.Chairs) {
  for planned in chairs.plans() { expect_report_to_be_true(planned) }
}

test "all that's printed is true, on ordinary seats" {
  expect_report_to_be_true(planner.plan(each(samples.trapezoid(), samples.circle(41)), each(2, 8)))
}

fn list_of_whole_canes(count: Size) -> Text {
  piece = Piece { layer: :first_diagonal, passes: [], loops: [], cut: 1000 }
  cutting_list(Routing {
    sizes: routing.Sizes { length: 1000, rail: 0, tail: 0 },
    pieces: List.filled(count, piece),
    canes: cutting.plan(List.filled(count, 1000), 1000),
  })
}

test "the cutting list has singulars, and no thousands separators" {
  expect list_of_whole_canes(1)
    == "Cutting list: 1 piece, 1000 mm, from 1 cane of 1000 mm\n  cane 1, 0 mm left: 1\n"
  long = list_of_whole_canes(1200)
  expect long.starts_with("Cutting list: 1200 pieces, 1200000 mm, from 1200 canes of 1000 mm\n")
  expect long.ends_with("\n  cane 1200, 0 mm left: 1200\n")
}

test "a binding with no stitches lists only those that are omitted" {
  expect binding_lines(Binding { length: 96, stitches: [], omitted: [0, 1, 2] })
    == "Binding: 96 mm, 0 stitches\n  omitted at 1, 2, 3: no room for two more ends\n"
}

test "a long binding's stitches are on one line, with no thousands separators" {
  stitches = List.filled_by(1200, hole => HoleId(hole))
  long = binding_lines(Binding { length: 14_400, stitches, omitted: [] })
  expect long.starts_with("Binding: 14400 mm, 1200 stitches\n  stitch at 1, 2, 3, ")
  expect long.ends_with(", 1199, 1200\n") and long.count("\n") == 2
}
