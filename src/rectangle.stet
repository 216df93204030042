// Recognizes a rectangle that's evenly drilled, with a hole at each corner, and puts the mesh's
// lines through its holes.
import ./geometry { Point, Segment }
import ./mesh { Ruling, million }
import ./stretch { Percent }

// Positions that are written to a tenth of a millimetre may disagree by this much.
const slack = geometry.units_per_mm / 10

// A line may miss a corner by a pitch divided by this. Diagonals are meant to run half a spacing
// from the holes, and a sixteenth in both the columns and the rows still leaves three eighths. So
// each keeps a pair of holes in reach on either side.
const corner_miss_divisor = 16

// The width or the depth, which is divided into equal gaps.
pub data Side { start: geometry.Coordinate, length: Int, gaps: Int } where length > 0 and gaps > 0

pub data Rectangle { across: Side, down: Side }

pub fn Rectangle.corner(self) -> Point { Point { x: @across.start, y: @down.start } }

pub fn of(rim: [Segment]) -> Rectangle? {
  across = try side(rim, point => point.x)
  down = try side(rim, point => point.y)
  is_even = rim.size == 2 * (across.gaps + down.gaps) and rim.all(edge => {
    column = across.place(edge.from.x) else return false
    row = down.place(edge.from.y) else return false
    column == 0 or column == across.gaps or row == 0 or row == down.gaps
  })

  if is_even { Rectangle { across, down } } else { none }
}

// The rim covers each gap twice, there and back.
fn side(rim: [Segment], position: fn(Point) -> geometry.Coordinate) -> Side? {
  positions = rim.map(edge => position(edge.from))
  (start, end) = (try positions.min(), try positions.max())
  gaps = rim.count(edge => (position(edge.to) - position(edge.from)).abs() > slack) / 2
  if gaps == 0 { none } else { Side { start, length: end - start, gaps } }
}

// How many gaps along a position is, or none if it's not at the end of one.
fn Side.place(self, position: Int) -> Int? {
  scaled = (position - @start) * @gaps
  place = (scaled + @length / 2) / @length
  if (scaled - place * @length).abs() <= slack * @gaps { place } else { none }
}

// The lines through a side's holes. They take the `offered` pitch if it will do, and otherwise the
// side's own gap. It's none if neither reaches the holes and is within `limit` of the median gap.
pub fn Side.ruling(self, offered: Int, gap_squared: Int, limit: Percent) -> Ruling? {
  claim if result is some(found) {
    stretch.is_within(found.pitch * found.pitch, gap_squared, limit)
  }

  own_gap = (@length + @gaps / 2) / @gaps
  for pitch in [offered, own_gap] {
    if stretch.is_within(pitch * pitch, gap_squared, limit) and @ruling_at(pitch) is some(found) {
      return found
    }
  }

  none
}

fn Side.ruling_at(self, pitch: Int) -> Ruling? {
  claim if result is some(found) { found.pitch == pitch }

  // If the pitch is only off by its rounding, the lines make that up, and meet both corners.
  spare = @length - @gaps * pitch
  if spare.abs() < @gaps {
    return Ruling { pitch, offset: @start, remainder: spare * million / @gaps }
  }

  // Otherwise they're centered, and miss each corner by half of what's spare.
  is_close_enough = corner_miss_divisor * spare.abs() <= 2 * pitch
  if is_close_enough { Ruling { pitch, offset: @start + spare / 2 } } else { none }
}
