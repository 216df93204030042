// The loops under the rail, which take a piece of cane from one strand to the next.
import ./seat { HoleId, Seat }

// `holes` begins where the cane goes down and ends where it comes up, with all that it passes.
pub data Loop { holes: List<HoleId> }

// In millimetres, with each gap rounded up.
pub fn Loop.length(self, chair: Seat) -> Int {
  var total = 0
  for at in 1..@holes.size { total += chair.mm_between(@holes[at - 1], @holes[at]) }
  total
}

// The shorter of the loops that are allowed between two holes, if any is.
pub fn between(chair: Seat, down: HoleId, up: HoleId) -> Loop? {
  if down == up { return none }
  [1, -1].filter_map(way => follow_rim(chair, down, up, way)).min_by(found => found.length(chair))
}

fn follow_rim(chair: Seat, down: HoleId, up: HoleId, way: Int) -> Loop? {
  require down < chair.holes.size, up < chair.holes.size, way == 1 or way == -1

  var holes: List<HoleId> = [down], has_passed_one = false
  loop {
    next = chair.step(holes[holes.size - 1], way)
    holes.push(next)
    if next == up { return Loop { holes } }
    if chair.holes[next].capacity == 0 { continue }
    if has_passed_one { return none }
    has_passed_one = true
  }
}
