// What a diagram shows of its layer's pieces: their loops, and where each starts.
part of diagram

const piece_color = "#8a1c7c"

// These are in hundredths of a pitch. A tag is the badge that holds a piece's number.
const mark_radius = 43  // The ring of a shared hole reaches this far.
const loop_bow = 46     // That's between the holes' marks and their numbers.
const arrow_middle = 58
const arrow_radius = 24
const tag_size = 44
const tag_clearance = 8
const nearest_tag = 115
const furthest_tag_on_strand = 255  // Any further, and it may seem to belong to another hole.
const longest_clear_leader = 400
const tag_step = 20

// Off its strand, a tag tries a direction every so many degrees.
const turn_step = 15

fn loop_marks(page: Sheet, chair: Seat, pieces: [(PieceId, Piece)]) -> List<Html> {
  bow = outward(chair) * page.percent(loop_bow)
  var drawn = List<Html>()
  for (_, piece) in pieces {
    for link in piece.loops {
      (down, up) = (chair.holes[link.holes[0]].at, chair.holes[link.holes[link.holes.size - 1]].at)
      drawn.push(arch(page, down, link.holes.map(id => beside_rim(chair, id, bow, 0)), up))
    }
  }

  drawn
}

// Strands and omissions are straight, so a loop is curved. `bowed` has a point beside each of its
// holes, and the curve rounds off the first and the last of those.
fn arch(page: Sheet, down: Point, bowed: [Point], up: Point) -> Html {
  last = bowed.size - 1
  var path = "M {pair(down)} Q {pair(bowed[0])} {pair(halfway(bowed[0], bowed[1]))}"
  for at in 1..last {
    path.add(" L {pair(bowed[at])} {pair(halfway(bowed[at], bowed[at + 1]))}")
  }

  path.add(" Q {pair(bowed[last])} {pair(up)}")
  "<path class='loop' d='{path}' fill='none' stroke='{piece_color}' stroke-width='{page.percent(8)}' stroke-linejoin='round'/>\n"
}

fn halfway(a: Point, b: Point) -> Point { Point { x: (a.x + b.x) / 2, y: (a.y + b.y) / 2 } }

// A piece comes up the hole at `first.from`. `tag` is where its number goes.
data Start { id: PieceId, first: Segment, tag: Patch }

fn first_strand(chair: Seat, piece: Piece) -> Segment {
  Segment { from: chair.holes[piece.passes[0].from].at, to: chair.holes[piece.passes[0].to].at }
}

fn arrow_patches(page: Sheet, chair: Seat, pieces: [(PieceId, Piece)]) -> List<Patch> {
  (middle, radius) = (page.percent(arrow_middle), page.percent(arrow_radius))
  pieces.map(((_, piece)) => Patch.square(from_start(first_strand(chair, piece), middle), radius))
}

fn place_starts(
  page: Sheet,
  chair: Seat,
  pieces: [(PieceId, Piece)],
  arrows: [Patch],
  numbers: [Number],
) -> List<Start> {
  var taken = copy arrows, starts = List<Start>()
  for hole in chair.holes { taken.push(Patch.square(hole.at, page.percent(mark_radius))) }

  for number in numbers {
    taken.push(number.patch.widened(page.percent(tag_clearance)))
  }

  for (id, piece) in pieces {
    first = first_strand(chair, piece)
    tag = place_tag(page, first, "{id + 1}".size, taken)
    taken.push(tag)
    starts.push(Start { id, first, tag })
  }

  starts
}

// Tries the start of the strand, and then further and further around its hole. There it prefers a
// spot whose line back to the hole is clear, or it might be read as another hole's.
fn place_tag(page: Sheet, first: Segment, digits: Size, taken: [Patch]) -> Patch {
  for along in nearest_tag..=furthest_tag_on_strand by tag_step {
    if F64(2 * page.percent(along)) > first.length() { break }
    tag = tag_at(page, from_start(first, page.percent(along)), digits)
    if not taken.any(it => it.overlaps(tag)) { return tag }
  }

  var distance = page.percent(nearest_tag), nearest: Patch? = none
  loop {
    for angle in turn_step..180 by turn_step {
      for turn in [angle, -angle] {
        tag = tag_at(page, from_start(first, distance, turn), digits)
        if taken.any(it => it.overlaps(tag)) { continue }
        if is_leader_clear(page, first, distance, turn, taken) { return tag }
        if nearest is none { nearest = tag }
      }
    }

    if distance > page.percent(longest_clear_leader) and nearest is some(tag) { return tag }

    // The steps grow, so that a tag soon gets out of a large crowd.
    distance += distance / 8
  }
}

// It looks from just past the start's own arrow.
fn is_leader_clear(page: Sheet, first: Segment, length: Int, turn: Int, taken: [Patch]) -> Bool {
  var along = page.pitch
  while along < length {
    spot = Patch.square(from_start(first, along, turn), 0)
    if taken.any(it => it.overlaps(spot)) { return false }
    along += page.percent(tag_step)
  }

  true
}

// The point that's `distance` from a strand's first hole, and `turn` degrees off the strand.
fn from_start(first: Segment, distance: Int, turn: Int = 0) -> Point {
  bearing =
    F64(first.to.y - first.from.y).atan2(F64(first.to.x - first.from.x)) + F64(turn).to_radians()
  dx = (F64(distance) * bearing.cos()).round().to_int() else panic("a distance is finite")
  dy = (F64(distance) * bearing.sin()).round().to_int() else panic("a distance is finite")
  first.from.moved(dx, dy)
}

// A bold digit is up to 0.7 of its font's size wide.
fn tag_at(page: Sheet, middle: Point, digits: Size) -> Patch {
  size = page.percent(tag_size)
  Patch { middle, half_width: size * (7 * digits + 5) / 20, half_height: size * 3 / 5 }
}

// An arrowhead that points along the first strand, and a thin line from its hole to its tag.
fn arrow(page: Sheet, start: Start) -> Html {
  corners = [(40, 32), (arrow_middle + arrow_radius, 0), (40, -32)].map(((distance, turn)) => {
    from_start(start.first, page.percent(distance), turn)
  })

  """
    <path class='leader' d='M {pair(start.first.from)} L {pair(start.tag.middle)}' stroke='{piece_color}' stroke-width='{page.percent(5)}'/>
    <path class='start' d='M {sheet.points(corners)} Z' fill='{piece_color}'/>

    """
}

// A hole's number is dark on white, so a piece's is white on a dark tag.
fn piece_number(page: Sheet, start: Start) -> Html {
  (tag, size) = (start.tag, page.percent(tag_size))
  """
    <rect class="tag" x="{tag.left()}" y="{tag.top()}" width="{2 * tag.half_width}" height="{2 * tag.half_height}" rx="{tag.half_height}" fill="{piece_color}"/>
    <text x="{tag.middle.x}" y="{tag.middle.y + size * 36 / 100}" font-size="{size}" font-weight="bold" text-anchor="middle" fill="white">{start.id + 1}</text>

    """
}
