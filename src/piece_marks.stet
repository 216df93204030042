// What a diagram shows of its layer's pieces: their loops, and where each starts.
part of diagram

const piece_color = "#8a1c7c"

// These are in hundredths of a pitch. A loop stays between the holes' marks and their numbers.
const loop_bow = 46

// A place on the paper, which may be further out than a Point can be.
type Spot = (Int, Int)

fn loop_marks(page: Sheet, chair: Seat, pieces: [(PieceId, Piece)]) -> List<Html> {
  bow = outward(chair) * page.percent(loop_bow)
  var drawn = List<Html>()
  for (_, piece) in pieces {
    for link in piece.loops {
      (down, up) = (chair.holes[link.holes[0]].at, chair.holes[link.holes[link.holes.size - 1]].at)
      drawn.push(
        arch(
          page,
          (down.x, down.y),
          link.holes.map(id => beside_rim(chair, id, bow, 0)),
          (up.x, up.y),
        )
      )
    }
  }

  drawn
}

// Strands and omissions are straight, so a loop is curved. `bowed` has a point beside each of its
// holes, and the curve rounds off the first and the last of those.
fn arch(page: Sheet, down: Spot, bowed: [Spot], up: Spot) -> Html {
  last = bowed.size - 1
  var path = "M {pair(down)} Q {pair(bowed[0])} {pair(halfway(bowed[0], bowed[1]))}"
  for at in 1..last {
    path.add(" L {pair(bowed[at])} {pair(halfway(bowed[at], bowed[at + 1]))}")
  }

  path.add(" Q {pair(bowed[last])} {pair(up)}")
  "<path class='loop' d='{path}' fill='none' stroke='{piece_color}' stroke-width='{page.percent(8)}' stroke-linejoin='round'/>\n"
}

fn halfway(a: Spot, b: Spot) -> Spot { ((a.0 + b.0) / 2, (a.1 + b.1) / 2) }

fn pair(at: Spot) -> Text { "{at.0},{at.1}" }

// The key's second row.
fn piece_key(page: Sheet) -> List<Html> {
  (left, y) = (page.left + page.percent(150), page.top + page.percent(410))
  (right, foot, top) =
    (left + page.percent(80), y + page.percent(loop_bow / 2), y - page.percent(loop_bow / 2))
  [
    arch(page, (left, foot), [(left, top), (right, top)], (right, foot)),
    label(page, "loop under the rail", left + page.percent(110), y),
  ]
}
