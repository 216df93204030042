// The strands on a seat. `Weave.lay` is the only way to add one, and it refuses any that would
// break a rule, so the planner is free to propose whatever it likes.
import ./angles { Degrees }
import ./geometry { Point, Segment }
import ./layers { Layer }
import ./mesh { Mesh }
import ./seat { Hole, HoleId, Seat }

// `course` is a position in the layer's list of courses. Once the seat is woven, the other strands
// hold this one on its course for the stretch `run`, and from there it bends into its holes.
pub data Strand { layer: Layer, course: Size, from: HoleId, to: HoleId, run: Segment }

pub fn Strand.ends_at(self, hole: HoleId) -> Bool { @from == hole or @to == hole }

// The strand as it's first laid, pulled straight from hole to hole.
pub fn Strand.taut(self, holes: [Hole]) -> Segment {
  Segment { from: holes[@from].at, to: holes[@to].at }
}

// The strand as it lies in the finished seat.
pub fn Strand.woven(self, holes: [Hole]) -> [Segment; 3] {
  [
    Segment { from: holes[@from].at, to: @run.from },
    @run,
    Segment { from: @run.to, to: holes[@to].at },
  ]
}

spec fn Strand.has_corner(self, holes: [Hole], point: Point) -> Bool {
  point == holes[@from].at or point == @run.from or point == @run.to or point == holes[@to].at
}

// Whether two strands touch, taut or woven, anywhere but in a hole where both of them end.
pub fn clash(holes: [Hole], a: Strand, b: Strand) -> Bool {
  claim if not result { not a.taut(holes).crosses(b.taut(holes)) }
  claim if not result {
    every i in 0..3 {
      every j in 0..3 { not a.woven(holes)[i].crosses(b.woven(holes)[j]) }
    }
  }

  claim if not result {
    not a.has_corner(holes, b.run.from) and not a.has_corner(holes, b.run.to)
  }

  claim if not result {
    not b.has_corner(holes, a.run.from) and not b.has_corner(holes, a.run.to)
  }

  if a.taut(holes).crosses(b.taut(holes)) { return true }
  (path_a, path_b) = (a.woven(holes), b.woven(holes))
  path_a.any(piece => bends_at_end_of(b, piece) or path_b.any(other => piece.crosses(other)))
    or path_b.any(piece => bends_at_end_of(a, piece))
}

// `crosses` lets two pieces meet at their ends, which is only right if that point is a hole.
fn bends_at_end_of(strand: Strand, piece: Segment) -> Bool {
  piece.has_end(strand.run.from) or piece.has_end(strand.run.to)
}

// `crosses` is any clash, including one with a strand between the same two holes.
pub type Refusal = leans(Degrees) | full(HoleId) | crosses

pub type Weave {
  pub readonly chair: Seat,
  pub readonly pattern: Mesh,
  pub readonly tolerance: Degrees,
  pub readonly strands: List<Strand>,
}
  // Every strand ends in two different listed holes.
  claim every strand in @strands {
    strand.from < @chair.holes.size and strand.to < @chair.holes.size and strand.from != strand.to
  }

  // No hole takes more ends than its capacity.
  claim every id in 0..@chair.holes.size {
    @strands.count(strand => strand.from == id or strand.to == id) <= @chair.holes[id].capacity
  }

  // Every strand meets the tolerance.
  claim every strand in @strands {
    @pattern.is_within(
      strand.layer.heading,
      Segment { from: @chair.holes[strand.from].at, to: @chair.holes[strand.to].at },
      @tolerance,
    )
  }

  // Strands within one layer never cross.
  claim every later in 0..@strands.size {
    every earlier in 0..later {
      if @strands[earlier].layer == @strands[later].layer {
        not clash(@chair.holes, @strands[earlier], @strands[later])
      }
    }
  }

pub fn Weave.new(take chair: Seat, pattern: Mesh, tolerance: Degrees) -> Weave {
  Weave { chair, pattern, tolerance, strands: [] }
}

// In order across the seat.
pub fn Weave.layer(self, layer: Layer) -> List<Strand> {
  @strands.filter(strand => strand.layer == layer).sorted_by(strand => strand.course)
}

pub fn Weave.covers(self, layer: Layer, course: Size) -> Bool {
  @strands.any(strand => strand.layer == layer and strand.course == course)
}

// The strand of the same layer that joins the same two holes, if one has been laid.
pub fn Weave.twin_of(self, strand: Strand) -> Strand? {
  claim (result is not none) == any laid in @strands { are_twins(laid, strand) }
  claim if result is some(twin) { @strands.has(twin) and are_twins(twin, strand) }

  @strands.first_where(laid => {
    laid.layer == strand.layer and strand.ends_at(laid.from) and strand.ends_at(laid.to)
  })
}

spec fn are_twins(a: Strand, b: Strand) -> Bool {
  a.layer == b.layer
    and ((a.from == b.from and a.to == b.to) or (a.from == b.to and a.to == b.from))
}

pub fn Weave.lean(self, strand: Strand) -> Degrees {
  @pattern.lean(strand.layer.heading, strand.taut(@chair.holes))
}

// How many more ends fit in a hole.
pub fn Weave.room(self, hole: HoleId) -> Int {
  @chair.holes[hole].capacity - @strands.count(strand => strand.ends_at(hole))
}

// Whether `refusal` is a true reason why the strand can't be added.
pub spec fn Weave.stops(self, strand: Strand, refusal: Refusal) -> Bool {
  holes = @chair.holes
  if strand.from >= holes.size or strand.to >= holes.size { return false }
  match refusal {
    :leans(lean) => lean == @lean(strand) and lean > @tolerance
    :full(hole) => strand.ends_at(hole)
      and @strands.count(laid => laid.from == hole or laid.to == hole) >= holes[hole].capacity
    :crosses => any laid in @strands { laid.layer == strand.layer and clash(holes, laid, strand) }
  }
}

// Whether there's any such reason.
pub spec fn Weave.has_no_place_for(self, strand: Strand) -> Bool {
  if strand.from >= @chair.holes.size or strand.to >= @chair.holes.size { return false }
  @stops(strand, :leans(@lean(strand)))
    or @stops(strand, :full(strand.from))
    or @stops(strand, :full(strand.to))
    or @stops(strand, :crosses)
}

// Why the strand can't be added, or none if it can.
pub fn Weave.refusal(self, strand: Strand) -> Refusal? {
  require strand.from < @chair.holes.size, strand.to < @chair.holes.size, strand.from != strand.to
  claim (result is not none) == @has_no_place_for(strand)
  claim if result is some(refusal) { @stops(strand, refusal) }

  lean = @lean(strand)
  if lean > @tolerance { return :leans(lean) }
  if @room(strand.from) <= 0 { return :full(strand.from) }
  if @room(strand.to) <= 0 { return :full(strand.to) }
  if @strands.any(laid => laid.layer == strand.layer and clash(@chair.holes, laid, strand)) {
    return :crosses
  }

  none
}

// Adds the strand, and returns whether it could.
pub fn Weave.lay(edit self, strand: Strand) -> Bool {
  claim result == ((old self).refusal(strand) is none)
  claim @strands == if result { old @strands + [strand] } else { old @strands }

  // A reason to refuse a strand stays true as the seat fills up.
  claim every other: Strand, refusal: Refusal {
    if (old self).stops(other, refusal) { @stops(other, refusal) }
  }

  if @refusal(strand) is not none { return false }
  @strands.push(strand)
  true
}

// Whether a segment is one of the three straight pieces of a woven strand.
spec fn Strand.has_piece(self, holes: [Hole], piece: Segment) -> Bool {
  (piece.from == holes[@from].at and piece.to == @run.from)
    or piece == @run
    or (piece.from == @run.to and piece.to == holes[@to].at)
}

spec fn Strand.is_taut_along(self, holes: [Hole], piece: Segment) -> Bool {
  piece.from == holes[@from].at and piece.to == holes[@to].at
}

// Rule 1, without relying on `clash` or `crosses`. Take any two strands of one layer, both taut or
// both woven. If they have a point in common, it's a hole in which both of them end.
pub proof fn strands_only_meet_in_holes(
  woven: Weave,
  earlier: Size,
  later: Size,
  piece: Segment,
  other_piece: Segment,
  s: Int,
  t: Int,
  whole: Int,
) {
  require earlier < later < woven.strands.size

  spec holes = woven.chair.holes
  spec a = woven.strands[earlier]
  spec b = woven.strands[later]

  require a.layer == b.layer
  require (a.is_taut_along(holes, piece) and b.is_taut_along(holes, other_piece))
    or (a.has_piece(holes, piece) and b.has_piece(holes, other_piece))
  require geometry.meet(piece, other_piece, s, t, whole)

  claim (a.ends_at(b.from) and geometry.is_at(other_piece, t, whole, holes[b.from].at))
    or (a.ends_at(b.to) and geometry.is_at(other_piece, t, whole, holes[b.to].at))

  prove not clash(holes, a, b)
  geometry.only_ends_touch(piece, other_piece, s, t, whole)
}
