expect plan([], 1) == []

test "the longest is cut first, and the earlier on a tie" {
  expect plan([2, 5, 2, 1], 10) == [Cane { pieces: [1, 0, 2, 3], left: 0 }]
}

test "a piece comes from the first cane that has enough, and not the closest fit" {
  expect plan([7, 5, 4, 1], 10)
    == [Cane { pieces: [0, 3], left: 2 }, Cane { pieces: [1, 2], left: 1 }]
}

type Cut = Int where 1 <= it <= 20

// Using up one cane at a time, on the longest piece that still fits, comes to the same list.
test "agrees with using up one cane at a time" (drawn: List<Cut>) {
  cuts = drawn.map(cut => Int(cut))
  var waiting = List.filled_by(cuts.size, id => Size(id)), canes = List<Cane>()
  while not waiting.is_empty() {
    var cane = Cane { pieces: [], left: 20 }
    while waiting.filter(id => cuts[id] <= cane.left).min_by(id => -cuts[id]) is some(next) {
      cane.pieces.push(next)
      cane.left -= cuts[next]
      waiting.retain(id => id != next)
    }

    canes.push(cane)
  }

  expect plan(cuts, 20) == canes
}
