// What a layer does that's out of the ordinary: the holes where it ends early, and those that it
// shares or skips.
import ./layers { Layer }
import ./seat { HoleId }
import ./weave { Weave }

pub data Adjustments { early: List<HoleId>, shared: List<HoleId>, skipped: List<HoleId> }

pub fn of(woven: Weave, layer: Layer) -> Adjustments {
  hole_count = woven.chair.holes.size
  var starts = List.filled(hole_count, 0), finishes = List.filled(hole_count, 0)
  for strand in woven.layer(layer) {
    starts[strand.from] += 1
    finishes[strand.to] += 1
  }

  used = List
    .filled_by(hole_count, hole => HoleId(hole))
    .filter(hole => starts[hole] + finishes[hole] > 0)

  // A hole is skipped if the strands on both sides of it start there, or both finish there. In the
  // other gaps, the rim is just going around the outside of the layer.
  var skipped = List<HoleId>()
  for index, hole in used {
    next = used[(index + 1) % used.size]
    if min(starts[hole], starts[next]) == 0 and min(finishes[hole], finishes[next]) == 0 {
      continue
    }

    for steps in 1..(next - hole).floor_mod(hole_count) {
      skipped.push(woven.chair.step(hole, steps))
    }
  }

  Adjustments {
    early: used.filter(hole => is_early(woven, layer, hole)),
    shared: used.filter(hole => starts[hole] + finishes[hole] > 1),
    skipped: skipped.sorted(),
  }
}

// A straight strand ends early in a rail that runs more along it than across it, on both sides of
// the hole. Diagonals have no full length to fall short of.
fn is_early(woven: Weave, layer: Layer, hole: HoleId) -> Bool {
  holes = woven.chair.holes
  [-1, 1].all(steps => {
    (here, next) = (holes[hole].at, holes[woven.chair.step(hole, steps)].at)
    (width, depth) = ((next.x - here.x).abs(), (next.y - here.y).abs())
    match layer.heading {
      :front_to_back => depth > width
      :crosswise => width > depth
      :from_back_left | :from_back_right => false
    }
  })
}
