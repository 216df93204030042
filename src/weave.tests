import ./fitting
import ./samples

// The square's holes are 0 to 4 along the back, and 12 to 8 along the front, from left to right.
fn empty(capacity: Size, tolerance: Degrees) -> Weave {
  chair = samples.square(4, capacity)
  Weave(chair, fitting.fit(chair), tolerance)
}

// A strand whose run is `x` hundredths of a millimetre from the left rail.
fn strand(
  from: HoleId,
  to: HoleId,
  x: geometry.Coordinate,
  layer: Layer = :first_front_to_back,
) -> Strand {
  run = Segment { from: Point { x, y: 1000 }, to: Point { x, y: 3800 } }
  Strand { layer, course: 0, from, to, run }
}

test "a strand may lean as far as the tolerance, and no further" {
  slanted = strand(1, 10, 1200)
  expect empty(6, 14.1).refusal(slanted) == none
  expect empty(6, 14.0).refusal(slanted) == :leans(14.1)
}

test "a hole's capacity is shared by all the layers" {
  var woven = empty(2, 20)
  expect woven.lay(strand(1, 11, 1200))
  expect woven.lay(strand(1, 11, 1200, :second_front_to_back))
  expect woven.room(1) == 0 and woven.room(2) == 2
  expect woven.refusal(strand(1, 10, 2400)) == :full(1)
  expect woven.refusal(strand(2, 11, 2400)) == :full(11)
  expect not woven.lay(strand(2, 11, 2400))
  expect woven.strands.size == 2
}

test "strands of one layer may share a hole, but not cross" {
  var woven = empty(6, 20)
  expect woven.lay(strand(1, 10, 1800))
  expect woven.refusal(strand(2, 10, 2400)) == none
  expect woven.refusal(strand(2, 11, 2400)) == :crosses
  expect woven.refusal(strand(1, 10, 2400)) == :crosses
  expect woven.refusal(strand(2, 11, 2400, :second_front_to_back)) == none
}

test "strands that are apart when taut may not cross or touch when woven" {
  var woven = empty(6, 20)
  expect woven.lay(strand(1, 11, 1800))
  expect woven.refusal(strand(2, 10, 1700)) == :crosses

  bend = Point { x: 1800, y: 1000 }
  touching = Strand {
    ..strand(2, 10, 0),
    run: Segment { from: bend, to: Point { x: 2400, y: 3800 } },
  }

  expect woven.refusal(touching) == :crosses
}
