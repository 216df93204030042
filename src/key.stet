// What a diagram has around the seat: the title and the key above it, and the word "front" below.
// The paper is sized here too, from the same figures, so that it always has room for them.
part of diagram

// These are in pitches. The margin goes all round the holes, and the key is above that. The least
// width has to hold the title and the key's longest row.
const margin = 3
const min_width = 30

// The rest are in hundredths of a pitch. These go to the middle of a row, from the paper's top.
const title_y = 150
const marks_row_y = 300
const pieces_row_y = 410

const front_y = 80  // This is from the bottom.
const row_inset = 150
const column_width = 550

// A tag keeps this far from the top, to be below the key, and this far from the other edges, to be
// above the word "front".
const clear_of_key = pieces_row_y + 60
const clear_of_edges = front_y + 50

// Above the margin, it adds the whole pitches from the paper's top to the key's last row.
fn usual_paper(woven: Weave, has_pieces: Bool) -> Sheet {
  last_row_y = if has_pieces { pieces_row_y } else { marks_row_y }
  Sheet.around(woven, margin, above: last_row_y / 100, min_width: min_width)
}

// Makes room for tags that were crowded off the seat.
fn grown_to_hold(page: Sheet, starts: [Start]) -> Sheet {
  (beside, above) = (page.percent(clear_of_edges), page.percent(clear_of_key))
  var grown = page
  for start in starts {
    grown.left = min(grown.left, start.tag.left() - beside)
    grown.right = max(grown.right, start.tag.right() + beside)
    grown.top = min(grown.top, start.tag.top() - above)
    grown.bottom = max(grown.bottom, start.tag.bottom() + beside)
  }

  grown
}

// The point that's so far `along` the row at `y`.
fn in_row(page: Sheet, y: Int, along: Int = 0) -> Point {
  Point {
    x: page.left + page.percent(row_inset) + page.percent(along),
    y: page.top + page.percent(y),
  }
}

// The title, and the word that says which way the chair faces.
fn captions(page: Sheet, title: Str) -> List<Html> {
  foot = Point { x: (page.left + page.right) / 2, y: page.bottom - page.percent(front_y) }
  [
    label(page, title, in_row(page, title_y), size: 80),
    label(page, "front", foot.moved(-page.percent(60), 0)),
  ]
}

// The key has a column for each of a hole's marks, and then one for an omitted strand.
fn marks_row(page: Sheet) -> List<Html> {
  var drawn = List<Html>()
  for column, kind in Mark.all {
    at = in_row(page, marks_row_y, column * column_width + 40)
    drawn.push(mark(page, kind, at))
    drawn.push(label(page, kind.meaning, at.moved(page.percent(70), 0)))
  }

  dashes = in_row(page, marks_row_y, Mark.all.size * column_width + 50)
  drawn.push("""
    <path d="M{dashes.x} {dashes.y}h{page.percent(150)}" stroke="{omitted_color}" stroke-width="{page.percent(omitted_width)}" stroke-dasharray="{page.percent(omitted_dash)}"/>
    {label(page, "omitted strand", dashes.moved(page.percent(190), 0))}
    """)
  drawn
}

// A loop takes up the first two columns, and a piece's start follows.
fn pieces_row(page: Sheet) -> List<Html> {
  (left, hole) = (in_row(page, pieces_row_y), in_row(page, pieces_row_y, 2 * column_width))
  (width, rise) = (page.percent(80), page.percent(loop_bow / 2))
  bowed = [left.moved(0, -rise), left.moved(width, -rise)]
  first = Segment { from: hole, to: hole.moved(page.pitch, 0) }
  start = Start { id: 0, first, tag: tag_at(page, from_start(first, page.percent(nearest_tag)), 1) }
  [
    arch(page, left.moved(0, rise), bowed, left.moved(width, rise)),
    label(page, "loop under the rail", left.moved(page.percent(110), 0)),
    arrow(page, start),
    piece_number(page, start),
    label(page, "start of a piece, and its number", hole.moved(page.percent(175), 0)),
  ]
}

// `at` is the middle of the first letter's left edge, and `size` is in hundredths of a pitch.
fn label(page: Sheet, words: Str, at: Point, size: Int = 58) -> Html {
  "<text x='{at.x}' y='{at.y + page.percent(size) / 3}' font-size='{page.percent(size)}'>{words}</text>\n"
}
