// Lays the six layers in the order that they're woven, and records each strand that's left out.
import ./choices { Choice }
import ./courses
import ./geometry { Segment }
import ./mesh { Degrees, Layer }
import ./seat { HoleId, Seat }
import ./sequence
import ./weave { Refusal, Weave }

pub type Reason = no_holes | refused(Refusal)

// A course with no strand. It runs along `line`, and meets the rim closest to the holes in `near`.
pub data Omission {
  layer: Layer,
  course: Size,
  line: Segment,
  near: (HoleId, HoleId),
  reason: Reason,
}

pub data Plan { woven: Weave, omissions: List<Omission> }

pub fn Plan.omitted(self, layer: Layer) -> List<Omission> {
  @omissions.filter(omission => omission.layer == layer)
}

pub fn plan(chair: Seat, tolerance: Degrees) -> Plan {
  var planned = Plan { woven: Weave(chair, mesh.fit(chair), tolerance), omissions: [] }
  for layer in Layer.all { planned.lay_layer(layer) }
  planned
}

fn Plan.lay_layer(edit self, layer: Layer) {
  lines = @woven.pattern.lines(layer.heading)
  wanted = courses.find(@woven.chair, @woven.pattern, layer.heading)
  options =
    List.filled_by(wanted.size, index => choices.for_course(@woven, layer, index, wanted[index]))
  for strand in sequence.cheapest(@woven, options) { _ = @woven.lay(strand) }

  // A course that's still bare gets any holes that will take it.
  for index, course in wanted {
    if @woven.covers(layer, index) or lay_first_that_fits(edit @woven, options[index]) { continue }
    line = course.segment(lines)
    @omissions.push(Omission {
      layer,
      course: index,
      line,
      near: (@woven.chair.nearest_hole(line.from), @woven.chair.nearest_hole(line.to)),
      reason: why_none_fits(@woven, options[index]),
    })
  }
}

fn lay_first_that_fits(edit woven: Weave, options: [Choice]) -> Bool {
  for choice in options {
    if woven.lay(choice.strand) { return true }
  }

  false
}

// The tolerance is only to blame if even the straightest choice misses it.
fn why_none_fits(woven: Weave, options: [Choice]) -> Reason {
  straightest = options.min_by(choice => woven.lean(choice.strand).units) else return :no_holes
  :refused(woven.refusal(straightest.strand) else panic("every choice was just refused"))
}
