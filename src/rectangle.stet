// Recognizes a rectangle that's evenly drilled, with a hole at each corner.
import ./geometry { Point, Segment }

// Positions that are written to a tenth of a millimetre may disagree by this much.
const slack = geometry.units_per_mm / 10

// The width or the depth, which is divided into equal gaps.
pub data Side { start: geometry.Coordinate, length: Int, gaps: Int } where length > 0 and gaps > 0

pub data Rectangle { across: Side, down: Side }

pub fn of(rim: [Segment]) -> Rectangle? {
  across = try side(rim, point => point.x)
  down = try side(rim, point => point.y)
  is_even = rim.size == 2 * (across.gaps + down.gaps) and rim.all(edge => {
    column = across.place(edge.from.x) else return false
    row = down.place(edge.from.y) else return false
    column == 0 or column == across.gaps or row == 0 or row == down.gaps
  })

  if is_even { Rectangle { across, down } } else { none }
}

// The rim covers each gap twice, there and back.
fn side(rim: [Segment], position: fn(Point) -> geometry.Coordinate) -> Side? {
  positions = rim.map(edge => position(edge.from))
  (start, end) = (try positions.min(), try positions.max())
  gaps = rim.count(edge => (position(edge.to) - position(edge.from)).abs() > slack) / 2
  if gaps == 0 { none } else { Side { start, length: end - start, gaps } }
}

// How many gaps along a position is, or none if it's not at the end of one.
fn Side.place(self, position: Int) -> Int? {
  scaled = (position - @start) * @gaps
  place = (scaled + @length / 2) / @length
  if (scaled - place * @length).abs() <= slack * @gaps { place } else { none }
}
