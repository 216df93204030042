// Decides which cane each piece is cut from.

// `pieces` are places in the list of cuts, in the order that they're cut. `left` is in millimetres.
pub data Cane { pieces: List<Size>, left: Int }

// Whether each of `count` pieces is cut once, from one cane, and nothing else is.
pub spec fn cut_each_once(canes: [Cane], count: Int) -> Bool {
  (every id in 0..count { times_cut(canes, id) == 1 }) and every cane in canes {
    every id in cane.pieces { id < count }
  }
}

spec fn times_cut(canes: [Cane], id: Int) -> Int {
  canes.sum(cane => cane.pieces.count(it => it == id))
}

// Whether the cane's cuts add up to no more than its length, and `left` is the rest.
pub spec fn Cane.is_enough(self, cuts: [Int], length: Int) -> Bool {
  @left >= 0 and @left == length - @pieces.sum(id => cuts.get(id) else 0)
}

// Takes the longest first, and cuts each from the first cane that has enough left.
pub fn plan(cuts: [Int], length: Int) -> List<Cane> {
  require every cut in cuts { 0 <= cut <= length }
  claim cut_each_once(result, cuts.size)
  claim every cane in result { cane.is_enough(cuts, length) }

  // No cane is bought for nothing.
  claim every cane in result { not cane.pieces.is_empty() }

  order = List.filled_by(cuts.size, id => Size(id)).sorted_by(id => (-cuts[id], id))
  var canes = List<Cane>()
  for done, id in order {
    invariant every other in 0..cuts.size {
      times_cut(canes, other) == order[..done].count(it => it == other)
    }

    if canes.find_where(cane => cane.left >= cuts[id]) is some(at) {
      canes[at].pieces.push(id)
      canes[at].left -= cuts[id]
    } else {
      canes.push(Cane { pieces: [id], left: length - cuts[id] })
    }
  }

  canes
}
