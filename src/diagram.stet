// A diagram of one layer: its strands pulled straight between numbered holes, over the layers that
// are already woven.
part key, piece_marks

import markup
import ./adjustments { Adjustments }
import ./geometry { Point, Segment }
import ./layers { Layer }
import ./patch { Patch }
import ./planner { Plan }
import ./report
import ./routing { Piece, PieceId, Routing }
import ./seat { HoleId, Seat }
import ./sheet { Sheet, pair }
import ./weave { Weave }

const omitted_color = "#d1242f"

// These are in hundredths of a pitch.
const omitted_width = 9
const omitted_dash = 30
const dot_radius = 13
const number_size = 48

// Where a hole's number may go, best first: so far outside the rim, and so far along it.
const number_spots: List<(Int, Int)> = [
  (105, 0),
  (-105, 0),
  (98, 40),
  (98, -40),
  (-98, 40),
  (-98, -40),
]

table Mark | meaning: Str {
  early    | "ends early"
  shared   | "shared hole"
  skipped  | "skipped hole"
}

pub fn svg(planned: Plan, layer: Layer, routed: Routing? = none) -> Text {
  woven = planned.woven
  usual = usual_paper(woven, has_pieces: routed is not none)
  pieces = routed?.layer(layer) else []
  arrows = arrow_patches(usual, woven.chair, pieces)
  numbers = place_numbers(usual, woven.chair, arrows)
  starts = place_starts(usual, woven.chair, pieces, arrows, numbers)
  page = grown_to_hold(usual, starts)
  piece_key: List<Html> = if routed is none { [] } else { pieces_row(page) }
  (strands, omitted) = (woven.layer(layer), planned.omitted(layer))
  earlier = woven.strands.filter(strand => Int(strand.layer) < Int(layer))
  title = report.layer_title(layer, strands.size, omitted.size)
  page.svg(
    title,
    "white",
    """
      <polygon points="{sheet.rim_points(woven)}" fill="none" stroke="#f3ebdd" stroke-width="{page.percent(90)}" stroke-linejoin="round"/>
      <g id="earlier" stroke="#dedede" stroke-width="{page.percent(4)}">
      {earlier.map(strand => line(strand.taut(woven.chair.holes)))}</g>
      <g id="omitted" stroke="{omitted_color}" stroke-width="{page.percent(omitted_width)}" stroke-dasharray="{page.percent(omitted_dash)}">
      {omitted.map(omission => line(omission.line))}</g>
      <g id="strands" stroke="#1f5fa8" stroke-width="{page.percent(12)}" stroke-linecap="round">
      {strands.map(strand => line(strand.taut(woven.chair.holes)))}</g>
      <g font-family="sans-serif" fill="#222">
      {loop_marks(page, woven.chair, pieces)}{starts.map(start => arrow(page, start))}{holes(page, woven.chair, numbers, adjustments.of(woven, layer))}{starts.map(start => piece_number(page, start))}
      {captions(page, title)}{marks_row(page)}{piece_key}
      </g>
      """,
  )
}

fn line(segment: Segment) -> Html {
  "<polyline points=\"{sheet.points([segment.from, segment.to])}\"/>\n"
}

fn holes(page: Sheet, chair: Seat, numbers: [Number], adjusted: Adjustments) -> List<Html> {
  var drawn = List<Html>()
  for id, hole in chair.holes {
    if adjusted.early.has(id) { drawn.push(mark(page, :early, hole.at)) }
    if adjusted.shared.has(id) { drawn.push(mark(page, :shared, hole.at)) }
    if adjusted.skipped.has(id) { drawn.push(mark(page, :skipped, hole.at)) }
    Number { patch, is_inside, is_on_arrow } = numbers[id]
    if is_inside and not is_on_arrow { drawn.push(blank_out(patch)) }
    drawn.push("""
      <circle cx="{hole.at.x}" cy="{hole.at.y}" r="{page.percent(dot_radius)}"/>
      <text x="{patch.middle.x}" y="{patch.middle.y + page.percent(17)}" font-size="{page.percent(number_size)}" text-anchor="middle">{id + 1}</text>

      """)
  }

  drawn
}

// Hides the strands, which would run through a number that's inside the rim.
fn blank_out(patch: Patch) -> Html {
  "<rect x='{patch.left()}' y='{patch.top()}' width='{2 * patch.half_width}' height='{2 * patch.half_height}' fill='white'/>\n"
}

data Number { patch: Patch, is_inside: Bool, is_on_arrow: Bool }

// Gives each number the first spot that's clear, or if there's none, the usual one. Spots that
// touch an arrow are tried last.
fn place_numbers(page: Sheet, chair: Seat, arrows: [Patch]) -> List<Number> {
  (radius, size) = (page.percent(dot_radius), page.percent(number_size))
  side = outward(chair)
  var placed = List<Number>()
  var taken = chair.holes.map(hole => Patch.square(hole.at, radius))
  for id in 0..chair.holes.size {
    // A digit is about 0.6 of its font's size wide, and 0.75 tall.
    (half_width, half_height) = (size * "{id + 1}".size * 3 / 10, size * 3 / 8)
    options = number_spots.map(((outside, along)) => {
      middle = beside_rim(chair, id, side * page.percent(outside), page.percent(along))
      patch = Patch { middle, half_width, half_height }
      Number { patch, is_inside: outside < 0, is_on_arrow: arrows.any(it => it.overlaps(patch)) }
    })

    ranked = options.sorted_by(option => option.is_on_arrow)
    clear = ranked.first_where(option => not taken.any(it => it.overlaps(option.patch)))
    number = clear else options[0]
    taken.push(number.patch)
    placed.push(number)
  }

  placed
}

// It's 1 if the holes run clockwise, which puts the outside on the left, and otherwise -1.
fn outward(chair: Seat) -> Int {
  is_clockwise = chair.rim().sum(edge => edge.from.x * edge.to.y - edge.to.x * edge.from.y) > 0
  if is_clockwise { 1 } else { -1 }
}

// The point that's so far `left` of a hole and `ahead` of it, for someone who walks the holes in
// order.
fn beside_rim(chair: Seat, id: HoleId, left: Int, ahead: Int) -> Point {
  (before, after) = (chair.holes[chair.step(id, -1)].at, chair.holes[chair.step(id, 1)].at)
  (x, y, length) = (after.x - before.x, after.y - before.y, before.distance_to(after))
  dx = (F64(x * ahead + y * left) / length).to_int() else panic("holes are apart")
  dy = (F64(y * ahead - x * left) / length).to_int() else panic("holes are apart")
  chair.holes[id].at.moved(dx, dy)
}

// The marks differ in shape as well as color, so that they survive a black-and-white printer.
fn mark(page: Sheet, kind: Mark, at: Point) -> Html {
  Point { x, y } = at
  (r, width) = (page.percent(26), page.percent(9))
  match kind {
    :early => "<rect class='early' x='{x - r}' y='{y - r}' width='{2 * r}' height='{2 * r}' fill='none' stroke='#1a7f37' stroke-width='{width}'/>\n"
    :shared => "<circle class='shared' cx='{x}' cy='{y}' r='{page.percent(38)}' fill='none' stroke='#e07b00' stroke-width='{width}'/>\n"
    :skipped => "<path class='skipped' d='M{x - r} {y - r}L{x + r} {y + r}M{x - r} {y + r}L{x + r} {y - r}' stroke='#777' stroke-width='{width}'/>\n"
  }
}
