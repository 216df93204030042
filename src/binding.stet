// The wide cane that's laid along the rim after the six layers, and the stitches that hold it down.
import ./seat { HoleId, Seat }
import ./weave { Weave }

// A stitch comes up a hole, and goes back down the same one.
const ends_per_stitch = 2

// How many holes it is from one stitch to the next.
pub type Step = Int where 1 <= it <= 10

// `length` is in millimetres. `omitted` has the holes that are due a stitch, and have no room for
// it.
pub data Binding { length: Int, stitches: List<HoleId>, omitted: List<HoleId> }

spec fn is_rising(holes: [HoleId]) -> Bool {
  every later in 0..holes.size {
    every earlier in 0..later { holes[earlier] < holes[later] }
  }
}

spec fn strand_ends(woven: Weave, hole: Int) -> Int {
  woven.strands.count(strand => strand.from == hole or strand.to == hole)
}

pub fn plan(woven: Weave, step: Step) -> Binding {
  spec holes = woven.chair.holes

  // Each stitch is in a different listed hole, and so is each omitted one.
  claim is_rising(result.stitches) and every hole in result.stitches { hole < holes.size }
  claim is_rising(result.omitted) and every hole in result.omitted { hole < holes.size }

  // No hole takes more ends than its capacity, counting the stitches.
  claim every hole in 0..holes.size {
    strand_ends(woven, hole) + 2 * result.stitches.count(it => it == hole) <= holes[hole].capacity
  }

  // Just the holes that were asked for are stitched or omitted.
  claim every hole in 0..holes.size {
    (result.stitches.has(hole) or result.omitted.has(hole)) == (hole % step == 0)
  }

  // A stitch is only omitted if it would overfill its hole.
  claim every hole in result.omitted { strand_ends(woven, hole) + 2 > holes[hole].capacity }

  // It goes right round the rim, and back from the last hole to the first.
  claim result.length == range_list(0, holes.size).sum(hole => {
    woven.chair.mm_between(hole, if hole == holes.size - 1 { 0 } else { hole + 1 })
  })

  var stitches = List<HoleId>(), omitted = List<HoleId>()
  for hole in 0..woven.chair.holes.size {
    if hole % step != 0 { continue }
    if woven.room(hole) >= ends_per_stitch { stitches.push(hole) } else { omitted.push(hole) }
  }

  Binding { length: woven.chair.rim().sum(gap => gap.whole_mm()), stitches, omitted }
}
