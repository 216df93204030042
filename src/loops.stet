// The loops under the rail, which take a piece of cane from one strand to the next.
import ./seat { HoleId, Seat }

// `holes` begins where the cane goes down and ends where it comes up, with all that it passes.
pub data Loop { holes: List<HoleId> }

// In millimetres, with each gap rounded up.
pub fn Loop.length(self, chair: Seat) -> Int {
  var total = 0
  for at in 1..@holes.size { total += chair.mm_between(@holes[at - 1], @holes[at]) }
  total
}

spec fn is_next(chair: Seat, hole: Int, next: Int) -> Bool {
  next == if hole == chair.holes.size - 1 { 0 } else { hole + 1 }
}

// It joins two different holes, one way round the rim, and passes at most one that isn't plugged.
pub spec fn Loop.is_allowed(self, chair: Seat, down: HoleId, up: HoleId) -> Bool {
  last = @holes.size - 1
  if last < 1 or not (every id in @holes { id < chair.holes.size }) { return false }
  goes_forward = every at in 0..last { is_next(chair, @holes[at], @holes[at + 1]) }
  goes_back = every at in 0..last { is_next(chair, @holes[at + 1], @holes[at]) }
  down != up
    and @holes[0] == down
    and @holes[last] == up
    and (goes_forward or goes_back)
    and @holes[1..last].count(id => chair.holes[id].capacity > 0) <= 1
}

// The shorter of the loops that are allowed between two holes, if any is.
pub fn between(chair: Seat, down: HoleId, up: HoleId) -> Loop? {
  claim if result is some(found) { found.is_allowed(chair, down, up) }

  if down == up { return none }
  [1, -1].filter_map(way => follow_rim(chair, down, up, way)).min_by(found => found.length(chair))
}

fn follow_rim(chair: Seat, down: HoleId, up: HoleId, way: Int) -> Loop? {
  require down < chair.holes.size, up < chair.holes.size, way == 1 or way == -1
  claim if down != up and result is some(found) { found.is_allowed(chair, down, up) }

  var holes: List<HoleId> = [down], has_passed_one = false
  loop {
    invariant holes[1..].count(id => chair.holes[id].capacity > 0) == Int(has_passed_one)
    invariant if way == 1 {
      every at in 0..holes.size - 1 { is_next(chair, holes[at], holes[at + 1]) }
    }

    invariant if way == -1 {
      every at in 0..holes.size - 1 { is_next(chair, holes[at + 1], holes[at]) }
    }

    next = chair.step(holes[holes.size - 1], way)
    holes.push(next)
    if next == up { return Loop { holes } }
    if chair.holes[next].is_plugged() { continue }
    if has_passed_one { return none }
    has_passed_one = true
  }
}
