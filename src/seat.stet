// The drilled holes of a chair, and the file in which the repairer lists them.
import ./geometry { Point, Segment, units_per_mm }

// Keeps the arithmetic on positions exact, and is far more than any piece of furniture needs.
const max_mm = 10_000

// A hole's place in the list. People are shown numbers that start at 1.
pub type HoleId = Size

// `capacity` is how many strand ends fit in the hole.
pub data Hole { at: Point, capacity: Size }

pub fn Hole.is_plugged(self) -> Bool { @capacity == 0 }

// The holes are in order around the frame. Joined up they make the rim, which never crosses itself.
pub type Seat { pub readonly holes: List<Hole> } where holes.size >= 3
  // No two holes are in the same place.
  claim every second in 0..@holes.size {
    every first in 0..second { @holes[first].at != @holes[second].at }
  }

pub type Problem =
  | bad_line(Int)
  | bad_position(Int)
  | bad_capacity(Int)
  | too_few_holes
  | too_close(HoleId, HoleId)
  | out_of_order(HoleId, HoleId)

pub fn Problem.message(self) -> Text {
  match self {
    :bad_line(line) => "line {line}: expected x, y and perhaps a capacity, with spaces between"
    :bad_position(line) => "line {line}: x and y must be millimetres from -{max_mm} to {max_mm}"
    :bad_capacity(line) => "line {line}: a capacity must be a whole number, 0 or more"
    :too_few_holes => "a seat needs at least 3 holes"
    :too_close(first, second) =>
      "holes {first + 1} and {second + 1} are less than 1 mm apart; list each once, in millimetres"
    :out_of_order(first, second) =>
      "the rim after hole {first + 1} crosses the rim after hole {second + 1}; "
        + "list the holes in order around the frame"
  }
}

pub fn Seat.new(take holes: List<Hole>) -> Seat {
  if holes.size < 3 { fail Problem.too_few_holes }
  for second, hole in holes {
    if holes[..second].find_where(other => is_too_close(hole, other)) is some(first) {
      fail Problem.too_close(first, second)
    }
  }

  seat = Seat { holes }
  rim = seat.rim()
  for second, edge in rim {
    if rim[..second].find_where(other => edge.crosses(other)) is some(first) {
      fail Problem.out_of_order(first, second)
    }
  }

  seat
}

fn is_too_close(a: Hole, b: Hole) -> Bool {
  Segment { from: a.at, to: b.at }.length_squared() < units_per_mm * units_per_mm
}

// The hole that's `steps` further around the frame, or back if `steps` is negative.
pub fn Seat.step(self, hole: HoleId, steps: Int) -> HoleId { (hole + steps).floor_mod(@holes.size) }

pub fn Seat.nearest_hole(self, point: Point) -> HoleId {
  @holes.find_min_by(hole => hole.at.distance_to(point)) else panic("a seat has holes")
}

// Straight from one hole to another, rounded up.
pub fn Seat.mm_between(self, from: HoleId, to: HoleId) -> Size {
  Segment { from: @holes[from].at, to: @holes[to].at }.whole_mm()
}

// The edge from each hole to the next.
pub fn Seat.rim(self) -> List<Segment> { rim_through(@holes) }

// The rim as it would be with the plugged holes unlisted, unless that leaves fewer than three. It
// may cross itself, or lie along one line.
pub fn Seat.unplugged_rim(self) -> List<Segment> {
  unplugged = @holes.filter(hole => not hole.is_plugged())
  if unplugged.size < 3 { @rim() } else { rim_through(unplugged) }
}

fn rim_through(holes: [Hole]) -> List<Segment> {
  List.filled_by(holes.size, id => {
    Segment { from: holes[id].at, to: holes[(id + 1) % holes.size].at }
  })
}

// The square of the median gap between unplugged holes.
pub fn Seat.median_gap_squared(self) -> Int { median_length_squared(@unplugged_rim()) }

// Of two in the middle, it's the shorter.
fn median_length_squared(rim: [Segment]) -> Int {
  claim 2 * rim.count(edge => edge.length_squared() <= result) >= rim.size
  claim 2 * rim.count(edge => edge.length_squared() >= result) > rim.size

  gaps = rim.map(edge => edge.length_squared()).sorted()
  middle = (gaps.size - 1) / 2
  median = gaps[middle]

  // The gaps are in order, so those from the middle on are no shorter, and the rest no longer.
  prove gaps[middle..].count(gap => gap >= median) == gaps.size - middle
  prove gaps.count(gap => gap <= median) >= middle + 1
  median
}

// Reads a line of "x y" or "x y capacity" for each hole. A # starts a comment.
pub fn parse(text: Str, default_capacity: Size) -> Seat {
  var holes = List<Hole>()
  for index, line in text.trim_prefix("\u{feff}").lines() {
    (content, _) = line.cut('#')
    if content.is_blank() { continue }
    holes.push(parse_hole(content, index + 1, default_capacity))
  }

  Seat(holes)
}

fn parse_hole(content: Str, line: Int, default_capacity: Size) -> Hole {
  words = content.words().list()
  if not (2 <= words.size <= 3) { fail Problem.bad_line(line) }
  x = parse_millimetres(words[0]) else fail Problem.bad_position(line)
  y = parse_millimetres(words[1]) else fail Problem.bad_position(line)
  capacity = if words.get(2) is some(word) {
    parse_capacity(word) else fail Problem.bad_capacity(line)
  } else {
    default_capacity
  }

  Hole { at: Point { x, y }, capacity }
}

fn parse_millimetres(word: Str) -> geometry.Coordinate? {
  units = (try word.to_float()) * F64(units_per_mm)
  try units.round().to_int(-max_mm * units_per_mm, max_mm * units_per_mm)
}

fn parse_capacity(word: Str) -> Size? { Size.of(try word.to_int()) }
