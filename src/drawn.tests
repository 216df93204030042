// Seats for the tests that take generated inputs.
import ./angles { Degrees }
import ./geometry { Point }
import ./planner { Plan }
import ./routing { Routing, Sizes }
import ./samples
import ./seat { Hole, Seat }

type Gaps = Int where 1 <= it <= 9
type Shift = Int where -40 <= it <= 40
type Nudge = Int where -300 <= it <= 300
type Capacity = Int where 0 <= it <= 8
type Tenths = Int where 0 <= it <= 450
type Length = Int where 3 <= it <= 90

// A frame that may be lopsided, with a front rail that bends out or in.
data Lopsided { gaps: (Gaps, Gaps, Gaps, Gaps, Gaps), shifts: (Shift, Shift, Shift) }

fn Lopsided.text(self) -> Text {
  samples.frame_text([
    (0, 0, @gaps.0 + 3),
    (96, 0, @gaps.1 + 3),
    (96 + @shifts.0, 96, @gaps.2),
    (48, 96 + @shifts.1, @gaps.3),
    (@shifts.2, 96, @gaps.4 + 3),
  ])
}

// The width and the depth of each bay of a stepped seat.
type Bays = [(Length, Length); 3]

fn bays_text(bays: Bays) -> Text {
  samples.stepped_text(bays.map(((width, depth)) => (Int(width), Int(depth))))
}

// Sorting by bearing turns most sets of points into a rim, usually a spiky one.
fn spiky_text(points: [(i8, i8)]) -> Text {
  points.sorted_by(((x, y)) => F64(y).atan2(F64(x))).map(((x, y)) => "{x} {y}").join("\n")
}

// A seat of each kind, and a tolerance. `drilling` moves each hole and gives it a capacity.
// Mirroring swaps x and y, which also lists the holes the other way round.
pub type Chairs {
  lopsided: Lopsided,
  bays: Bays,
  points: List<(i8, i8)>,
  drilling: List<(Nudge, Nudge, Capacity)>,
  is_mirrored: Bool,
  tolerance: Tenths,
}

// Leaves out any whose holes the command would refuse.
pub fn Chairs.seats(self) -> List<Seat> {
  [
    @build(@lopsided.text(), @drilling),
    @build(bays_text(@bays), @drilling),
    @build(spiky_text(@points), []),
  ].filter_map(chair => chair)
}

pub fn Chairs.plans(self) -> List<Plan> {
  @seats().map(chair => planner.plan(chair, Degrees.units(@tolerance)))
}

fn Chairs.build(self, text: Str, drilling: [(Nudge, Nudge, Capacity)]) -> Seat? {
  var holes = copy (seat.parse(text, 6) catch _ { return none }).holes
  for index, edit hole in holes {
    if @is_mirrored { hole.at = Point { x: hole.at.y, y: hole.at.x } }
    if drilling.is_empty() { continue }
    (dx, dy, capacity) = drilling[index % drilling.size]
    hole = Hole { at: Point { x: hole.at.x + dx, y: hole.at.y + dy }, capacity }
  }

  Seat(holes) catch _ { none }
}

type Spare = Int where 0 <= it <= 1500

// Canes that are `spare` longer than a seat needs, so that no seat is refused.
pub data Canes { spare: Spare, rail: routing.Rail, tail: routing.Tail }

pub fn Canes.route(self, planned: Plan) -> Routing {
  sizes = Sizes { length: 1, rail: @rail, tail: @tail }
  routing.route(planned.woven, sizes) catch short {
    routing.route(planned.woven, Sizes { ..sizes, length: short.least + @spare })
  }
}

// If the command refused these, the tests that draw seats would pass without planning any.
test "a well drilled stepped seat is always accepted" (bays: Bays) {
  expect seat.parse(bays_text(bays), 6) succeeds
}
