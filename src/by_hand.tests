// Works out the pieces, the binding, the warnings and an even rectangle's diagonals slowly, as the
// repairer would. It's written from the owner's rules, and mustn't call the code that plans or
// measures them, or one slip would be in both.
import ./printed { PieceLine, Section }
import ./routing { Sizes }
import ./seat { Hole, HoleId, Seat }

type Pair = (HoleId, HoleId)

fn measure(chair: Seat, path: [HoleId]) -> Int {
  var total = 0
  for at in 1..path.size {
    (a, b) = (chair.holes[path[at - 1]].at, chair.holes[path[at]].at)
    var mm = 0
    while (100 * mm).pow(2) < (a.x - b.x).pow(2) + (a.y - b.y).pow(2) { mm += 1 }
    total += mm
  }

  total
}

// The holes of the loop between two holes, if one is allowed.
pub fn loop_path(chair: Seat, down: HoleId, up: HoleId) -> List<HoleId>? {
  var best: List<HoleId>? = none
  for step in [1, chair.holes.size - 1] {
    var path: List<HoleId> = [down]
    while path.last() != up { path.push((down + step * path.size) % chair.holes.size) }
    passed = path.count(id => id != down and id != up and chair.holes[id].capacity > 0)
    if down == up or passed > 1 { continue }
    if best is some(other) and measure(chair, other) <= measure(chair, path) { continue }
    best = path
  }

  best
}

// It's none if two of the passes can't be joined.
pub fn cut(chair: Seat, sizes: Sizes, passes: [Pair]) -> Int? {
  var total = 2 * sizes.tail + 2 * sizes.rail * passes.size
  for at, (from, to) in passes {
    total += measure(chair, [from, to])
    if at > 0 {
      total += measure(chair, try loop_path(chair, passes[at - 1].1, from))
    }
  }

  total
}

// Tries all of the strands, then one fewer, and so on, each as printed and then reversed.
fn next_piece(chair: Seat, sizes: Sizes, strands: [Pair], number: Int) -> PieceLine {
  for size in reverse 1..=strands.size {
    for flipped in [1, 0] {
      passes = List.filled_by(size, at => {
        if at % 2 == flipped { (strands[at].1, strands[at].0) } else { strands[at] }
      })

      if cut(chair, sizes, passes) is some(mm) and mm <= sizes.length {
        return PieceLine { number, cut: mm, passes }
      }
    }
  }

  panic("a strand doesn't fit")
}

// A layer's pieces, where the layers before it have `earlier` pieces.
pub fn pieces(chair: Seat, sizes: Sizes, section: Section, earlier: Int) -> List<PieceLine> {
  var left = section.strands.map(it => (it.from, it.to)), found = List<PieceLine>()
  while not left.is_empty() {
    piece = next_piece(chair, sizes, left, earlier + found.size + 1)
    left.remove_range(0, piece.passes.size)
    found.push(piece)
  }

  found
}

// The lines that a binding should add to the plan.
pub fn binding_text(chair: Seat, sections: [Section], step: Int) -> Text {
  ends = sections.flat_map(section => section.strands).flat_map(it => [it.from + 1, it.to + 1])
  var stitched = List<Text>(), full = List<Text>(), number = 1
  while number <= chair.holes.size {
    fits = ends.count(end => end == number) + 2 <= chair.holes[number - 1].capacity
    if fits { stitched.push("{number}") } else { full.push("{number}") }
    number += step
  }

  right_round = List.filled_by(chair.holes.size + 1, at => HoleId(at % chair.holes.size))
  noun = if stitched.size == 1 { "stitch" } else { "stitches" }
  var text = "\nBinding: {measure(chair, right_round)} mm, {stitched.size} {noun}\n"
  if stitched.size > 0 { text.add("  stitch at {stitched.join(", ")}\n") }
  if full.size > 0 {
    text.add("  omitted at {full.join(", ")}: no room for two more ends\n")
  }

  text
}

// From each hole to the next, in hundredths of a millimetre, and squared to keep them exact.
fn squared_gaps(holes: [Hole]) -> List<Int> {
  List.filled_by(holes.size, id => {
    (from, to) = (holes[id].at, holes[(id + 1) % holes.size].at)
    (to.x - from.x).pow(2) + (to.y - from.y).pow(2)
  })
}

// What should be printed on standard error after a plan.
pub fn warnings(holes: [Hole]) -> Text {
  unplugged = holes.filter(hole => hole.capacity > 0)
  counted = squared_gaps(if unplugged.size >= 3 { unplugged } else { holes }).sorted()
  var text = ""
  for id, gap in squared_gaps(holes) {
    if gap <= 9 * counted[(counted.size - 1) / 2] { continue }
    var apart = 0
    while (100 * apart).pow(2) < gap { apart += 1 }
    next = (id + 1) % holes.size
    text.add("cane: check holes {id + 1} and {next + 1}, which are {apart} mm apart\n")
  }

  text
}

// The holes that each diagonal layer of an even rectangle should join, counted from the back left
// corner. It's every pair but the one at the layer's right-hand corner.
pub fn diagonals(columns: Int, rows: Int) -> List<List<(Int, Int)>> {
  holes = 2 * (columns + rows)
  (count, front_left) = (columns + rows - 2, 2 * columns + rows)
  [
    List.filled_by(count, n => ((front_left + n + 1) % holes, front_left - n - 1)),
    List.filled_by(count, n => (n + 1, holes - n - 1)),
  ]
}
