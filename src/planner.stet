// Lays the six layers in the order that they're woven, and records each strand that's left out.
import ./angles { Degrees }
import ./choices { Choice }
import ./courses
import ./geometry { Segment }
import ./mesh { Layer }
import ./seat { HoleId, Seat }
import ./sequence
import ./weave { Refusal, Weave }

pub type Reason = no_holes | refused(Refusal)

// A course with no strand. It runs along `line`, and meets the rim closest to the holes in `near`.
pub data Omission {
  layer: Layer,
  course: Size,
  line: Segment,
  near: (HoleId, HoleId),
  reason: Reason,
}

pub data Plan { woven: Weave, omissions: List<Omission> }

pub fn Plan.omitted(self, layer: Layer) -> List<Omission> {
  @omissions.filter(omission => omission.layer == layer)
}

spec fn Plan.accounts_for(self, layer: Layer, course: Int) -> Bool {
  (any strand in @woven.strands { strand.layer == layer and strand.course == course })
    or (any omission in @omissions { omission.layer == layer and omission.course == course })
}

spec fn keeps_setup(before: Weave, after: Weave) -> Bool {
  after.chair == before.chair
    and after.pattern == before.pattern
    and after.tolerance == before.tolerance
}

pub fn plan(chair: Seat, tolerance: Degrees) -> Plan {
  // The weave's rules are about the holes and the tolerance that were asked for.
  claim result.woven.chair == chair and result.woven.tolerance == tolerance

  // Every course gets a strand or is recorded as omitted.
  claim every layer in Layer.all {
    every course in 0..courses.find(chair, result.woven.pattern, layer.heading).size {
      result.accounts_for(layer, course)
    }
  }

  var planned = Plan { woven: Weave(chair, mesh.fit(chair), tolerance), omissions: [] }
  for layer in Layer.all { planned.lay_layer(layer) }
  planned
}

fn Plan.lay_layer(edit self, layer: Layer) {
  claim keeps_setup(old @woven, @woven)
  claim every other: Layer, course: Int {
    if (old self).accounts_for(other, course) { @accounts_for(other, course) }
  }

  claim every course in 0..courses.find(@woven.chair, @woven.pattern, layer.heading).size {
    @accounts_for(layer, course)
  }

  wanted = courses.find(@woven.chair, @woven.pattern, layer.heading)
  options =
    List.filled_by(wanted.size, index => choices.for_course(@woven, layer, index, wanted[index]))
  for strand in sequence.cheapest(@woven, options) { _ = @woven.lay(strand) }
  for index, course in wanted {
    invariant every done in 0..index { @accounts_for(layer, done) }

    if not @woven.covers(layer, index) { @lay_or_omit(layer, index, course) }
  }
}

// Gives a course that's still bare any holes that will take it.
fn Plan.lay_or_omit(edit self, layer: Layer, index: Size, course: courses.Course) {
  claim keeps_setup(old @woven, @woven)
  claim @accounts_for(layer, index)
  claim every other: Layer, at: Int {
    if (old self).accounts_for(other, at) { @accounts_for(other, at) }
  }

  options = choices.for_course(@woven, layer, index, course)
  for choice in options {
    if @woven.lay(choice.strand) { return }
  }

  line = course.segment(@woven.pattern.lines(layer.heading))
  @omissions.push(Omission {
    layer,
    course: index,
    line,
    near: (@woven.chair.nearest_hole(line.from), @woven.chair.nearest_hole(line.to)),
    reason: why_none_fits(@woven, options),
  })
}

// The tolerance is only to blame if even the straightest choice misses it.
fn why_none_fits(woven: Weave, options: [Choice]) -> Reason {
  straightest = options.min_by(choice => woven.lean(choice.strand).units) else return :no_holes
  :refused(woven.refusal(straightest.strand) else panic("every choice was just refused"))
}
