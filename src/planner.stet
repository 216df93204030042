// Lays the six layers in the order that they're woven, and records each strand that's left out.
import ./angles { Degrees }
import ./choices { Choice }
import ./courses
import ./even_diagonals
import ./fitting
import ./geometry { Segment }
import ./layers { Layer }
import ./seat { HoleId, Seat }
import ./sequence
import ./weave { Refusal, Strand, Weave }

pub type Reason = no_holes | refused(straightest: Strand, Refusal)

// A course with no strand. It runs along `line`, and meets the rim closest to the holes in `near`.
pub data Omission {
  layer: Layer,
  course: Size,
  line: Segment,
  near: (HoleId, HoleId),
  reason: Reason,
}

pub data Plan { woven: Weave, omissions: List<Omission> }

pub fn Plan.omitted(self, layer: Layer) -> List<Omission> {
  @omissions.filter(omission => omission.layer == layer)
}

spec fn Plan.accounts_for(self, layer: Layer, course: Int) -> Bool {
  (any strand in @woven.strands { strand.layer == layer and strand.course == course })
    or (any omission in @omissions { omission.layer == layer and omission.course == course })
}

// Whether none of the options can be laid, and `reason` is true of one that's as straight as any.
spec fn is_the_reason(woven: Weave, options: [Choice], reason: Reason) -> Bool {
  if not (every option in options { woven.has_no_place_for(option.strand) }) { return false }
  match reason {
    :no_holes => options.is_empty()
    :refused(straightest, refusal) => any option in options {
      option.strand == straightest
        and woven.stops(option.strand, refusal)
        and every other in options { woven.lean(option.strand) <= woven.lean(other.strand) }
    }
  }
}

spec fn is_justified(woven: Weave, omission: Omission) -> Bool {
  (layer, index) = (omission.layer, omission.course)
  wanted = courses.find(woven.chair, woven.pattern, layer.heading)
  if index >= wanted.size { return false }
  options = choices.for_course(woven.chair, woven.pattern, layer, index, wanted[index])
  is_the_reason(woven, options, omission.reason)
}

spec fn Plan.justifies_omissions(self) -> Bool {
  every omission in @omissions { is_justified(@woven, omission) }
}

spec fn keeps_setup(before: Weave, after: Weave) -> Bool {
  after.chair == before.chair
    and after.pattern == before.pattern
    and after.tolerance == before.tolerance
}

pub fn plan(chair: Seat, tolerance: Degrees) -> Plan {
  // The weave's rules are about the holes and the tolerance that were asked for.
  claim result.woven.chair == chair and result.woven.tolerance == tolerance

  // Its mesh is the one that was fitted to those holes, and is within 30% of their median gap.
  claim result.woven.pattern == fitting.fit(chair)
  claim fitting.keeps_within_30_percent(result.woven.pattern, chair.median_gap_squared())

  // Every course gets a strand or is recorded as omitted.
  claim every layer in Layer.all {
    every course in 0..courses.find(chair, result.woven.pattern, layer.heading).size {
      result.accounts_for(layer, course)
    }
  }

  // In the finished seat, no choice would fit an omitted course, and the reason given is true.
  claim result.justifies_omissions()

  var planned = Plan { woven: Weave(chair, fitting.fit(chair), tolerance), omissions: [] }
  for layer in Layer.all { planned.lay_layer(layer) }
  planned
}

fn Plan.lay_layer(edit self, layer: Layer) {
  claim keeps_setup(old @woven, @woven)
  claim if (old self).justifies_omissions() { @justifies_omissions() }
  claim every other: Layer, course: Int {
    if (old self).accounts_for(other, course) { @accounts_for(other, course) }
  }

  claim every course in 0..courses.find(@woven.chair, @woven.pattern, layer.heading).size {
    @accounts_for(layer, course)
  }

  wanted = courses.find(@woven.chair, @woven.pattern, layer.heading)
  options = List.filled_by(
    wanted.size,
    index => choices.for_course(@woven.chair, @woven.pattern, layer, index, wanted[index]),
  )
  picked =
    even_diagonals.pick(@woven, layer, wanted, options) else sequence.cheapest(@woven, options)
  for strand in picked { _ = @woven.lay(strand) }
  for index, course in wanted {
    invariant every done in 0..index { @accounts_for(layer, done) }

    if not @woven.covers(layer, index) { @lay_or_omit(layer, index, course) }
  }
}

// Gives a course that's still bare any holes that will take it.
fn Plan.lay_or_omit(edit self, layer: Layer, index: Size, course: courses.Course) {
  proved require index < courses.find(@woven.chair, @woven.pattern, layer.heading).size
  proved require identical(course, courses.find(@woven.chair, @woven.pattern, layer.heading)[index])
  claim keeps_setup(old @woven, @woven)
  claim if (old self).justifies_omissions() { @justifies_omissions() }
  claim @accounts_for(layer, index)
  claim every other: Layer, at: Int {
    if (old self).accounts_for(other, at) { @accounts_for(other, at) }
  }

  options = choices.for_course(@woven.chair, @woven.pattern, layer, index, course)
  for tried, choice in options {
    invariant @woven == old @woven
    invariant every done in 0..tried { @woven.has_no_place_for(options[done].strand) }

    if @woven.lay(choice.strand) { return }
  }

  line = course.segment(@woven.pattern.lines(layer.heading))
  @omissions.push(Omission {
    layer,
    course: index,
    line,
    near: (@woven.chair.nearest_hole(line.from), @woven.chair.nearest_hole(line.to)),
    reason: why_none_fits(@woven, options),
  })
}

// The tolerance is only to blame if even the straightest choice misses it.
fn why_none_fits(woven: Weave, options: [Choice]) -> Reason {
  claim if every option in options { woven.has_no_place_for(option.strand) } {
    is_the_reason(woven, options, result)
  }

  straightest = options.min_by(choice => woven.lean(choice.strand).units) else return :no_holes
  refusal = woven.refusal(straightest.strand) else panic("every choice was just refused")
  :refused(straightest.strand, refusal)
}
