// Picks the holes for an even rectangle's diagonals. Each runs just halfway between two pairs of
// holes, so their costs tie, and rounding would decide where the layer's spare pair falls. If they
// all take the pair on their left, it's at the right-hand corner.
import ./choices { Choice }
import ./courses { Course }
import ./layers { Layer }
import ./weave { Strand, Weave }

// Takes each course's choices, and returns a strand for each. It's none for any other layer or
// seat, and if the weave would refuse some course its left pair.
pub fn pick(
  woven: Weave,
  layer: Layer,
  wanted: [Course],
  options: [List<Choice>],
) -> List<Strand>? {
  is_diagonal = layer.heading is :from_back_left | :from_back_right
  if not (is_diagonal and woven.pattern.follows_even_rectangle) { return none }

  lines = woven.pattern.lines(layer.heading)
  var picked = List<Strand>()
  for index, course in wanted {
    choice = try options[index].first_where(it => {
      is_left = [it.strand.from, it.strand.to].all(
        hole => lines.across(woven.chair.holes[hole].at) < course.across
      )
      is_left and woven.refusal(it.strand) is none
    })

    picked.push(choice.strand)
  }

  picked
}
