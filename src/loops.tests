import ./samples

fn path(chair: Seat, down: HoleId, up: HoleId) -> List<HoleId>? { between(chair, down, up)?.holes }

// A square of 12 holes.
fn square_with(plugged: [HoleId]) -> Seat {
  var holes = copy samples.square(3).holes
  for id in plugged { holes[id].capacity = 0 }
  Seat(holes)
}

test "a loop goes either way, past one hole at most, and never back up the same hole" {
  chair = square_with([])
  expect path(chair, 1, 2) == [1, 2] and path(chair, 4, 2) == [4, 3, 2]
  expect path(chair, 1, 4) is none and path(chair, 4, 1) is none
  expect path(chair, 1, 1) is none
}

test "the last hole is next to the first" {
  chair = square_with([])
  expect path(chair, 11, 0) == [11, 0] and path(chair, 1, 11) == [1, 0, 11]
}

test "plugged holes don't count" {
  chair = square_with([2, 3, 5])
  expect path(chair, 1, 6) == [1, 2, 3, 4, 5, 6]
  expect path(chair, 1, 7) is none
}

test "a loop can't go all the way round to its own hole" {
  expect path(seat.parse("0 0\n30 0\n0 40 0", 6), 0, 0) is none
}

test "a loop takes the shorter way, even past more holes, and the listed way on a tie" {
  chair = seat.parse("0 0\n10 0 0\n20 0\n30 0\n15 40", 6)
  expect path(chair, 0, 3) == [0, 1, 2, 3] and path(chair, 3, 0) == [3, 2, 1, 0]
  expect path(samples.square(1), 2, 0) == [2, 3, 0]
}

test "each gap is rounded up by itself, even at a plugged hole" {
  chair = seat.parse("0 0\n10.1 0 0\n20.2 0\n10 40", 6)
  expect Loop { holes: [0, 1, 2] }.length(chair) == 22
}
