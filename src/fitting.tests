import ./drawn
import ./model { spot }
import ./samples

const even = Mesh {
  columns: Ruling { pitch: 1200, offset: 0 },
  rows: Ruling { pitch: 1200, offset: 0 },
}

expect fit(samples.square(10)) == Mesh { ..even, follows_even_rectangle: true }
expect fit(samples.trapezoid()) == even

test "columns and rows each follow their own rails" {
  mesh = fit(samples.frame([(5, -2, 20), (245, -2, 20), (245, 258, 20), (5, 258, 20)]))
  expect mesh.columns == Ruling { pitch: 1200, offset: 500 }
  expect mesh.rows == Ruling { pitch: 1300, offset: -200 }
}

test "a rounded pitch doesn't carry the lines off an even rectangle's holes" {
  (count, gap) = each((104, 9.525), (314, 3.175), (995, 1.005))
  text = samples.rectangle_text(List.filled(count, gap), List.filled(9, gap * 1.1), left: 70.0)
  lines = fit(seat.parse(text, 6)).lines(:front_to_back)
  for column in 0..=count {
    x = geometry.nearest_unit(7000.0 + 100.0 * gap * F64(column))
    expect (lines.across(Point { x, y: 0 }) - F64(column) * lines.spacing).abs() <= 1.0
  }
}

test "a small seat's rows aren't pulled off their holes toward the columns' spacing" {
  mesh = fit(samples.frame([(0, 0, 8), (96, 0, 6), (96, 78, 8), (0, 78, 6)]))
  expect mesh.rows == Ruling { pitch: 1300, offset: 0 }
}

// The back and the front have the most gaps, of 10 mm. The sides have 10 gaps in `depth`.
fn rows_for_depth(depth: Int) -> Ruling {
  fit(samples.frame([(0, 0, 20), (200, 0, 10), (200, depth, 20), (0, depth, 10)])).rows
}

test "facing rails are followed as far as exactly 30% from the median gap" {
  depth = each(70, 71, 87, 88, 112, 113, 129, 130)
  expect rows_for_depth(depth) == Ruling { pitch: 10 * depth, offset: 0 }
}

expect rows_for_depth(69).pitch == 700 and rows_for_depth(131).pitch == 1300
expect 880 <= rows_for_depth(each(60, 140, 150, 250)).pitch <= 1120

test "an odd gap at each corner doesn't pull the rows off the other holes" {
  chair = samples.frame([
    (0, 0, 12),
    (144, 0, 1),
    (144, 9, 6),
    (144, 99, 1),
    (144, 118, 12),
    (0, 118, 1),
    (0, 99, 6),
    (0, 9, 1),
  ])
  expect fit(chair).rows == Ruling { pitch: 1500, offset: -600 }
}

test "one short gap doesn't hide sides that are drilled closer" {
  holes = samples.rectangle_text(List.filled(26, 12.0), samples.gaps_but_one(16, 10.0, 4, 5.0))
  expect fit(seat.parse(holes, 6)).rows.pitch == 1000
}

type RailGaps = Int where 5 <= it <= 26
type Spacing = Int where 900 <= it <= 2000
type OddGap = Int where 200 <= it <= 5000  // However they're drilled, its holes are 1 mm apart.
type Slip = Int where -50 <= it <= 50

// In thousandths. Up to 12%, the mesh is fitted to all of the holes instead.
type FacingStretch = Int where 160 <= it <= 290

// A rectangle whose sides have `rows` gaps, of which one is odd. Its back and front have more, and
// so set the median. It may be turned to have the odd gap across, and be listed from any hole.
data OneOddGap {
  rows: RailGaps,
  width: Spacing,
  stretch: FacingStretch,
  is_closer: Bool,
  odd: OddGap,
  is_turned: Bool,
  first_hole: u8,
}

fn OneOddGap.depth(self) -> Int {
  @width + @width * @stretch / if @is_closer { -1000 } else { 1000 }
}

// Whether the holes on both sides of the odd gap are within 1 mm of one set of lines.
fn OneOddGap.may_be_drilling(self) -> Bool {
  beyond = @odd % @depth()
  min(beyond, @depth() - beyond) <= 200
}

// The lines that should follow the sides, if the odd gap is at index `at`. Each hole between the
// corners is drilled off by one of the `slips`.
fn OneOddGap.ruling(self, at: Size, slips: [Slip]) -> Ruling {
  down = samples.gaps_but_one(@rows, geometry.mm(@depth()), at, geometry.mm(@odd))
  text = samples.rectangle_text(List.filled(@rows + 3, geometry.mm(@width)), down)
  var holes = copy seat.parse(text, 6).holes
  front = @depth() * (@rows - 1) + @odd
  for index, edit hole in holes {
    if 0 < hole.at.y < front { hole.at.y += slips[index % slips.size] }
    if @is_turned { hole.at = Point { x: hole.at.y, y: hole.at.x } }
  }

  first = Int(@first_hole) % holes.size
  mesh = fit(Seat(holes[first..] + holes[..first]))
  if @is_turned { mesh.columns } else { mesh.rows }
}

// Where the holes are meant to be in the longer even run, if it has more than half of the gaps.
fn OneOddGap.even_run(self, at: Size) -> List<Int>? {
  (start, gaps) = if 2 * at > @rows { (0, at) } else { (at * @depth() + @odd, @rows - at - 1) }
  if 2 * gaps <= @rows { return none }
  List.filled_by(gaps + 1, gap => start + gap * @depth())
}

fn expect_a_line_at_each(ruling: Ruling, holes: [Int], within: Int) {
  first = (holes[0] - ruling.offset + ruling.pitch / 2).floor_div(ruling.pitch)
  for index, hole in holes {
    line = ruling.offset + (first + index) * ruling.pitch
    expect (hole - line).abs() <= within
  }
}

test "the mesh takes the spacing of facing rails, wherever one odd gap falls" (chair: OneOddGap) {
  within = if chair.may_be_drilling() { 110 } else { 0 }
  for at in 0..chair.rows {
    run = chair.even_run(at) else continue
    expect_a_line_at_each(chair.ruling(at, [0]), run, within)
  }
}

test "an odd gap doesn't hide facing rails that are drilled a little off" (
  chair: OneOddGap,
  slips: [Slip; 13],
) {
  // The lines may split the difference with an odd gap that the drilling makes hard to tell.
  for at in 0..chair.rows {
    run = chair.even_run(at) else continue
    expect_a_line_at_each(chair.ruling(at, slips), run, within: 250)
  }
}

test "rails whose holes don't face each other aren't followed" {
  staggered = samples.frame([
    (0, 0, 12),
    (144, 0, 1),
    (144, 5, 7),
    (144, 110, 1),
    (144, 120, 12),
    (0, 120, 8),
  ])
  unlike = samples.frame([(0, 0, 12), (144, 0, 7), (144, 120, 12), (0, 120, 8)])
  expect_pitches_near_the_median(each(staggered, unlike), 0.12)
}

test "a tapered seat whose every gap is within 12% of the median keeps its mesh within 12%" {
  // The sides' holes are 10.8 mm apart, and their rows are 10 mm apart.
  chair = samples.frame([(0, 0, 12), (144, 0, 9), (180, 90, 18), (-36, 90, 9)])
  expect_pitches_near_the_median(chair, 0.12)
}

// With an odd number of holes, the back and the front disagree about where the columns go.
test "a round seat, which no pitch fits well, keeps its octagons nearly square" {
  mesh = fit(samples.circle(each(76..84)))
  expect (mesh.columns.pitch - mesh.rows.pitch).abs() <= 80
}

type HoleCount = Int where 60 <= it <= 140
type Gap = Int where 600 <= it <= 2500

test "a round seat of any size keeps its octagons nearly square" (holes: HoleCount, gap: Gap) {
  mesh = fit(samples.circle(holes, geometry.mm(gap)))
  expect 15 * (mesh.columns.pitch - mesh.rows.pitch).abs() <= gap
}

test "columns that fit no better for being stretched keep to the median gap" {
  expect (fit(samples.circle(77, gap: 14.0)).columns.pitch - 1400).abs() <= 14
}

// At least half of the gaps are long enough for each pitch, and at least half are short enough.
fn expect_pitches_near_the_median(chair: Seat, stretch: F64) {
  unplugged = chair.holes.filter(hole => hole.capacity > 0)
  holes = if unplugged.size >= 3 { unplugged } else { chair.holes }
  gaps = List.filled_by(holes.size, id => {
    spot(holes[id].at).distance_to(spot(holes[(id + 1) % holes.size].at))
  })

  mesh = fit(chair)
  for pitch in [F64(mesh.columns.pitch), F64(mesh.rows.pitch)] {
    expect 2 * gaps.count(gap => pitch <= (1.0 + stretch) * gap + 1e-9) >= gaps.size
    expect 2 * gaps.count(gap => pitch >= (1.0 - stretch) * gap - 1e-9) >= gaps.size
  }
}

test "the mesh keeps within 30% of the median gap, on drawn seats" (chairs: drawn.Chairs) {
  for chair in chairs.seats() { expect_pitches_near_the_median(chair, 0.3) }
}

test "a seat's mesh is the one that it gets with its plugged holes unlisted" (
  chairs: drawn.Chairs,
  is_plugged: [Bool; 7],
) {
  for chair in chairs.seats() {
    var holes = copy chair.holes
    for index, edit hole in holes {
      if is_plugged[index % is_plugged.size] { hole.capacity = 0 }
    }

    unlisted = Seat(holes.filter(hole => hole.capacity > 0)) catch _ { continue }
    expect fit(Seat(holes)) == fit(unlisted)
  }
}

test "with fewer than three holes unplugged, they all count" {
  var holes = copy samples.square(4, capacity: 0).holes
  for id in 0..each(0, 1, 2) { holes[6 * id].capacity = 6 }
  expect fit(Seat(holes)) == fit(samples.square(4))
}

test "unplugged holes that are all in one rail give the mesh their median gap" {
  var holes = copy samples.square(4, capacity: 0).holes
  corner = each(0, 4)
  for id in corner..=corner + 4 by 2 { holes[id].capacity = 6 }
  mesh = fit(Seat(holes))
  expect mesh.columns.pitch == 2400 and mesh.rows.pitch == 2400
}

test "rounding doesn't carry a mesh that's stretched to the limit past it" {
  var holes =
    copy samples.frame([(0, 0, 4), (96, 0, 5), (97, 96, 1), (48, 96, 4), (0, 96, 4)]).holes
  for index in 2..holes.size by 3 {
    holes[index].at = Point { x: holes[index].at.x + 23, y: holes[index].at.y + 247 }
  }

  expect_pitches_near_the_median(Seat(holes), 0.12)
}
