import ./fitting
import ./layers { Layer }
import ./planner
import ./samples
import ./seat

test "on a roughly drilled square, the diagonals share no holes" {
  var holes = copy samples.square(16).holes
  for index, edit hole in holes {
    hole.at.x += index * 37 % 81 - 40
    hole.at.y += index * 53 % 81 - 40
  }

  planned = planner.plan(seat.Seat(holes), 8)
  strands = planned.woven.layer(each(Layer.first_diagonal, Layer.second_diagonal))
  expect planned.omissions == []
  expect Set.of(strands.flat_map(strand => [strand.from, strand.to])).size == 2 * strands.size
}

test "a layer with no courses has no strands" {
  chair = samples.square(1)
  expect cheapest(Weave(chair, fitting.fit(chair), 8), []) == []
}
