import ./samples
import ./seat { Seat }

fn inches() -> Seat {
  text = samples.rectangle_text(List.filled(5, 9.525), List.filled(3, 11.1125), left: -7.0)
  seat.parse(text, 6) catch problem { panic("{problem.message()}") }
}

expect of(inches().rim()) == Rectangle {
  across: Side { start: -700, length: 4763, gaps: 5 },
  down: Side { start: 0, length: 3334, gaps: 3 },
}

test "positions may be written to a tenth of a millimetre" {
  var holes = copy inches().holes
  for edit hole in holes {
    hole.at = Point { x: (hole.at.x + 5).floor_div(10) * 10, y: (hole.at.y + 5).floor_div(10) * 10 }
  }

  expect of(Seat(holes).rim()) is not none
}

test "a rectangle isn't even if any hole is further out of place, or is missing" {
  var holes = copy samples.square(3).holes
  id = each(0..12)
  expect of(Seat(holes[..id] + holes[id + 1..]).rim()) is none
  (dx, dy) = each((11, 0), (-11, 0), (0, 11), (0, -11))
  holes[id].at = Point { x: holes[id].at.x + dx, y: holes[id].at.y + dy }
  expect of(Seat(holes).rim()) is none
}

test "other shapes aren't rectangles, however evenly they're drilled" {
  notched = samples.outline_text([(0, 0), (24, 0), (24, 12), (48, 12), (48, 36), (0, 36)])
  expect of(each(seat.parse(notched, 6), samples.trapezoid(), samples.circle(12)).rim()) is none
}

// Ten gaps, of which the median gap of 10 mm allows 13 mm at most.
fn ruling_for(length: Int, offered: Int) -> Ruling? {
  Side { start: 0, length, gaps: 10 }.ruling(offered, 1000 * 1000, 30)
}

test "lines at the limit may miss the corners by a sixteenth of a pitch, and no more" {
  expect ruling_for(13_162, offered: 1300) == Ruling { pitch: 1300, offset: 81 }
  expect ruling_for(13_163, offered: 1300) is none
}

test "a side only takes its own gap if the offered pitch won't do" {
  expect ruling_for(12_003, offered: 1201) == Ruling { pitch: 1201, offset: 0, remainder: -700_000 }
  expect ruling_for(12_003, offered: 1000) == Ruling { pitch: 1200, offset: 0, remainder: 300_000 }
}
