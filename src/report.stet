// The plan in words, for the repairer to weave from.
import ./adjustments { Adjustments }
import ./binding { Binding }
import ./geometry { mm }
import ./layers { Layer }
import ./planner { Omission, Plan }
import ./routing { Piece, PieceId, Routing }
import ./seat { HoleId, Seat }
import ./weave { Strand, Weave }

// A gap gets a warning if it's more than this many times the median gap.
const long_gap_ratio = 3

pub fn summary(planned: Plan) -> Text {
  (woven, pattern) = (planned.woven, planned.woven.pattern)
  "{woven.chair.holes.size} holes, mesh of {mm(pattern.columns.pitch)} by {mm(pattern.rows.pitch)} mm, "
    + "tolerance {woven.tolerance}°: {tally(woven.strands.size, planned.omissions.size)}"
}

pub fn layer_title(layer: Layer, laid: Size, omitted: Size) -> Text {
  "Layer {layer.number()}, {layer.title}: {tally(laid, omitted)}"
}

fn tally(laid: Size, omitted: Size) -> Text {
  "{laid.with_noun("strand", "strands")}, {omitted} omitted"
}

pub fn text(planned: Plan, routed: Routing? = none, bound: Binding? = none) -> Text {
  var out = "{summary(planned)}\n"
  for layer in Layer.all {
    (strands, omitted) = (planned.woven.layer(layer), planned.omitted(layer))
    adjusted = adjustments.of(planned.woven, layer)
    out.add("\n{layer_title(layer, strands.size, omitted.size)}\n")
    for strand in strands { out.add(strand_line(planned.woven, strand, adjusted)) }
    if not adjusted.skipped.is_empty() { out.add("  skips {ranges(adjusted.skipped)}\n") }
    for omission in omitted { out.add(omission_line(planned.woven, omission)) }
    if routed is some(it) {
      for (id, piece) in it.layer(layer) { out.add(piece_line(id, piece)) }
    }
  }

  if bound is some(it) { out.add("\n{binding_lines(it)}") }
  if routed is some(it) { out.add("\n{cutting_list(it)}") }
  out
}

// A line for each gap between listed holes that's so long that one of them may be mistyped.
pub fn warnings(chair: Seat) -> List<Text> {
  limit = long_gap_ratio.pow(2) * chair.median_gap_squared()
  var lines = List<Text>()
  for hole, gap in chair.rim() {
    if gap.length_squared() <= limit { continue }
    next = chair.step(hole, 1)
    lines.push("check holes {hole + 1} and {next + 1}, which are {gap.whole_mm()} mm apart")
  }

  lines
}

fn numbers(ids: [Size]) -> Text { ids.map(id => "{id + 1}").join(", ") }

// Writes ascending holes as "1, 4-7".
fn ranges(holes: [HoleId]) -> Text {
  var parts = List<Text>(), first = 0
  for index, hole in holes {
    if holes.get(index + 1) is some(next) and next == hole + 1 { continue }
    parts.push(if first == index { "{hole + 1}" } else { "{holes[first] + 1}-{hole + 1}" })
    first = index + 1
  }

  parts.join(", ")
}

fn strand_line(woven: Weave, strand: Strand, adjusted: Adjustments) -> Text {
  (from, to, lean) = ("{strand.from + 1}", "{strand.to + 1}", "{woven.lean(strand)}")
  var line = "  {from.pad_start(3)} to {to.pad_start(3)}  {lean.pad_start(4)}°"
  early = [strand.from, strand.to].filter(hole => adjusted.early.has(hole))
  shared = [strand.from, strand.to].filter(hole => adjusted.shared.has(hole))
  if not early.is_empty() { line.add("  ends early at {numbers(early)}") }
  if not shared.is_empty() { line.add("  shares {numbers(shared)}") }
  line + "\n"
}

// The finished weave is asked for a twin, since one may be laid after the omission is recorded.
fn omission_line(woven: Weave, omission: Omission) -> Text {
  why = match omission.reason {
    :no_holes => "no pair of holes is within reach"
    :refused(_, :leans(lean)) => "the straightest pair of holes is {lean}° off"
    :refused(_, :full(hole)) => "hole {hole + 1} is full"
    :refused(straightest, :crosses) => match woven.twin_of(straightest) {
      some(twin) => "another strand already joins {twin.from + 1} and {twin.to + 1}"
      none => "it would cross another strand"
    }
  }

  "  omitted near {omission.near.0 + 1} to {omission.near.1 + 1}: {why}\n"
}

fn piece_line(id: PieceId, piece: Piece) -> Text {
  passes = piece.passes.map(pass => "{pass.from + 1} to {pass.to + 1}")
  "  piece {id + 1}, {piece.cut} mm: {passes.join(", ")}\n"
}

fn binding_lines(bound: Binding) -> Text {
  var out = "Binding: {bound.length} mm, {counted(bound.stitches.size, "stitch", "stitches")}\n"
  if not bound.stitches.is_empty() { out.add("  stitch at {numbers(bound.stitches)}\n") }
  if not bound.omitted.is_empty() {
    out.add("  omitted at {numbers(bound.omitted)}: no room for two more ends\n")
  }

  out
}

fn cutting_list(routed: Routing) -> Text {
  pieces = counted(routed.pieces.size, "piece", "pieces")
  canes = counted(routed.canes.size, "cane", "canes")
  total = routed.pieces.sum(piece => piece.cut)
  var out = "Cutting list: {pieces}, {total} mm, from {canes} of {routed.sizes.length} mm\n"
  for index, cane in routed.canes {
    out.add("  cane {index + 1}, {cane.left} mm left: {numbers(cane.pieces)}\n")
  }

  out
}

// Unlike `with_noun`, this writes no thousands separator.
fn counted(count: Size, singular: Str, plural: Str) -> Text {
  if count == 1 { "1 {singular}" } else { "{count} {plural}" }
}
