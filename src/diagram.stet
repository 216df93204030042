// A diagram of one layer: its strands pulled straight between numbered holes, over the layers that
// are already woven.
part piece_marks

import markup
import ./adjustments { Adjustments }
import ./geometry { Point, Segment }
import ./layers { Layer }
import ./planner { Plan }
import ./report
import ./routing { Piece, PieceId, Routing }
import ./seat { HoleId, Seat }
import ./sheet { Sheet }

// These are in hundredths of a pitch.
const dot_radius = 13
const number_size = 48

// Where a hole's number may go, best first: so far outside the rim, and so far along it.
const number_spots: List<(Int, Int)> = [
  (105, 0),
  (-105, 0),
  (98, 40),
  (98, -40),
  (-98, 40),
  (-98, -40),
]

table Mark | meaning: Str {
  early    | "ends early"
  shared   | "shared hole"
  skipped  | "skipped hole"
}

pub fn svg(planned: Plan, layer: Layer, routed: Routing? = none) -> Text {
  woven = planned.woven
  usual = Sheet.around(woven, margin: 3, above: if routed is none { 3 } else { 4 }, min_width: 30)
  pieces = routed?.layer(layer) else []
  numbers = place_numbers(usual, woven.chair, arrow_patches(usual, woven.chair, pieces))
  starts = place_starts(usual, woven.chair, numbers, pieces)
  page = grown_to_hold(usual, starts)
  second_key: List<Html> = if routed is none { [] } else { piece_key(page) }
  (strands, omitted) = (woven.layer(layer), planned.omitted(layer))
  earlier = woven.strands.filter(strand => Int(strand.layer) < Int(layer))
  title = report.layer_title(layer, strands.size, omitted.size)
  page.svg(
    title,
    "white",
    """
      <polygon points="{sheet.rim_points(woven)}" fill="none" stroke="#f3ebdd" stroke-width="{page.percent(90)}" stroke-linejoin="round"/>
      <g id="earlier" stroke="#dedede" stroke-width="{page.percent(4)}">
      {earlier.map(strand => line(strand.taut(woven.chair.holes)))}</g>
      <g id="omitted" stroke="#d1242f" stroke-width="{page.percent(9)}" stroke-dasharray="{page.percent(30)}">
      {omitted.map(omission => line(omission.line))}</g>
      <g id="strands" stroke="#1f5fa8" stroke-width="{page.percent(12)}" stroke-linecap="round">
      {strands.map(strand => line(strand.taut(woven.chair.holes)))}</g>
      <g font-family="sans-serif" fill="#222">
      {loop_marks(page, woven.chair, pieces)}{starts.map(start => arrow(page, start))}{holes(page, woven.chair, numbers, adjustments.of(woven, layer))}{starts.map(start => piece_number(page, start))}
      {heading(page, title)}{second_key}
      </g>
      """,
  )
}

fn line(segment: Segment) -> Html {
  "<polyline points=\"{sheet.points([segment.from, segment.to])}\"/>\n"
}

fn holes(page: Sheet, chair: Seat, numbers: [Number], adjusted: Adjustments) -> List<Html> {
  var drawn = List<Html>()
  for id, hole in chair.holes {
    (x, y) = (hole.at.x, hole.at.y)
    if adjusted.early.has(id) { drawn.push(mark(page, :early, x, y)) }
    if adjusted.shared.has(id) { drawn.push(mark(page, :shared, x, y)) }
    if adjusted.skipped.has(id) { drawn.push(mark(page, :skipped, x, y)) }
    Number { patch, is_inside, is_on_arrow } = numbers[id]
    if is_inside and not is_on_arrow { drawn.push(blank_out(patch)) }
    drawn.push("""
      <circle cx="{x}" cy="{y}" r="{page.percent(dot_radius)}"/>
      <text x="{patch.x}" y="{patch.y + page.percent(17)}" font-size="{page.percent(number_size)}" text-anchor="middle">{id + 1}</text>

      """)
  }

  drawn
}

// The patch of paper that a number or a hole takes up, around its middle.
data Patch { x: Int, y: Int, half_width: Int, half_height: Int }

fn Patch.overlaps(self, other: Patch) -> Bool {
  (@x - other.x).abs() < @half_width + other.half_width
    and (@y - other.y).abs() < @half_height + other.half_height
}

fn Patch.widened(self, margin: Int) -> Patch {
  Patch { ..self, half_width: @half_width + margin, half_height: @half_height + margin }
}

// Hides the strands, which would run through a number that's inside the rim.
fn blank_out(patch: Patch) -> Html {
  Patch { x, y, half_width, half_height } = patch
  "<rect x='{x - half_width}' y='{y - half_height}' width='{2 * half_width}' height='{2 * half_height}' fill='white'/>\n"
}

data Number { patch: Patch, is_inside: Bool, is_on_arrow: Bool }

// Gives each number the first spot that's clear, or if there's none, the usual one. Spots that
// touch an arrow are tried last.
fn place_numbers(page: Sheet, chair: Seat, arrows: [Patch]) -> List<Number> {
  (radius, size) = (page.percent(dot_radius), page.percent(number_size))
  side = outward(chair)
  var placed = List<Number>()
  var taken = chair.holes.map(hole => {
    Patch { x: hole.at.x, y: hole.at.y, half_width: radius, half_height: radius }
  })

  for id in 0..chair.holes.size {
    // A digit is about 0.6 of its font's size wide, and 0.75 tall.
    (half_width, half_height) = (size * "{id + 1}".size * 3 / 10, size * 3 / 8)
    options = number_spots.map(((outside, along)) => {
      (x, y) = beside_rim(chair, id, side * page.percent(outside), page.percent(along))
      patch = Patch { x, y, half_width, half_height }
      Number { patch, is_inside: outside < 0, is_on_arrow: arrows.any(it => it.overlaps(patch)) }
    })

    ranked = options.sorted_by(option => option.is_on_arrow)
    clear = ranked.first_where(option => not taken.any(patch => patch.overlaps(option.patch)))
    number = clear else options[0]
    taken.push(number.patch)
    placed.push(number)
  }

  placed
}

// It's 1 if the holes run clockwise, which puts the outside on the left, and otherwise -1.
fn outward(chair: Seat) -> Int {
  is_clockwise = chair.rim().sum(edge => edge.from.x * edge.to.y - edge.to.x * edge.from.y) > 0
  if is_clockwise { 1 } else { -1 }
}

// The point that's so far `left` of a hole and `ahead` of it, for someone who walks the holes in
// order.
fn beside_rim(chair: Seat, id: HoleId, left: Int, ahead: Int) -> (Int, Int) {
  (before, after) = (chair.holes[chair.step(id, -1)].at, chair.holes[chair.step(id, 1)].at)
  (x, y, length) = (after.x - before.x, after.y - before.y, before.distance_to(after))
  dx = (F64(x * ahead + y * left) / length).to_int() else panic("holes are apart")
  dy = (F64(y * ahead - x * left) / length).to_int() else panic("holes are apart")
  (chair.holes[id].at.x + dx, chair.holes[id].at.y + dy)
}

// The marks differ in shape as well as color, so that they survive a black-and-white printer.
fn mark(page: Sheet, kind: Mark, x: Int, y: Int) -> Html {
  (r, width) = (page.percent(26), page.percent(9))
  match kind {
    :early => "<rect class='early' x='{x - r}' y='{y - r}' width='{2 * r}' height='{2 * r}' fill='none' stroke='#1a7f37' stroke-width='{width}'/>\n"
    :shared => "<circle class='shared' cx='{x}' cy='{y}' r='{page.percent(38)}' fill='none' stroke='#e07b00' stroke-width='{width}'/>\n"
    :skipped => "<path class='skipped' d='M{x - r} {y - r}L{x + r} {y + r}M{x - r} {y + r}L{x + r} {y - r}' stroke='#777' stroke-width='{width}'/>\n"
  }
}

// The title, the key, and the word that says which way the chair faces.
fn heading(page: Sheet, title: Str) -> List<Html> {
  (left, key_y) = (page.left + page.percent(150), page.top + page.percent(300))
  var drawn: List<Html> = [
    label(page, title, left, page.top + page.percent(150), 80),
    label(
      page,
      "front",
      (page.left + page.right) / 2 - page.percent(60),
      page.bottom - page.percent(80),
    ),
  ]
  for index, kind in Mark.all {
    x = left + page.percent(40 + 550 * index)
    drawn.push(mark(page, kind, x, key_y))
    drawn.push(label(page, kind.meaning, x + page.percent(70), key_y))
  }

  x = left + page.percent(1700)
  drawn.push("""
    <path d="M{x} {key_y}h{page.percent(150)}" stroke="#d1242f" stroke-width="{page.percent(9)}" stroke-dasharray="{page.percent(30)}"/>
    {label(page, "omitted strand", x + page.percent(190), key_y)}
    """)
  drawn
}

// `y` is the middle of the letters, and `size` is in hundredths of a pitch.
fn label(page: Sheet, words: Str, x: Int, y: Int, size: Int = 58) -> Html {
  "<text x='{x}' y='{y + page.percent(size) / 3}' font-size='{page.percent(size)}'>{words}</text>\n"
}
