// Picks holes for a whole layer at once. A diagonal often meets the rim halfway between two holes,
// and choosing for each course alone would share and skip holes at the whim of the drill.
import ./choices { Choice }
import ./weave { Strand, Weave }

// These are on the scale of a Choice's cost.
const sharing_cost = 0.3
const omission_cost = 1000.0

// The cheapest way to plan the courses so far that ends with `strand`, or with an omission.
// `previous` is its place among the steps for the course before.
data Step { strand: Strand?, total: F64, previous: Size }

// Takes each course's choices, and returns at most one strand for each. Only neighbors are
// compared, so the weave may still refuse one of these.
pub fn cheapest(woven: Weave, options: [List<Choice>]) -> List<Strand> {
  var steps: List<List<Step>> = [[Step { strand: none, total: 0.0, previous: 0 }]]
  for course, found in options {
    var next: List<Step> = [step_to(woven, steps[course], none, omission_cost)]
    for choice in found {
      if woven.refusal(choice.strand) is none {
        next.push(step_to(woven, steps[course], choice.strand, choice.cost))
      }
    }

    steps.push(next)
  }

  var picked = List<Strand>()
  var at = steps[options.size].find_min_by(step => step.total) else panic("omitting is a step")
  for row in reverse steps {
    if row[at].strand is some(strand) { picked.push(strand) }
    at = row[at].previous
  }

  picked.reversed()
}

fn step_to(woven: Weave, before: [Step], strand: Strand?, cost: F64) -> Step {
  totals = before.map(step => step.total + cost + cost_of_neighbors(woven, step.strand, strand))
  previous = totals.find_min_by(total => total) else panic("omitting is a step")
  Step { strand, total: totals[previous], previous }
}

fn cost_of_neighbors(woven: Weave, first: Strand?, second: Strand?) -> F64 {
  (some(a), some(b)) = (first, second) else return 0.0
  if weave.clash(woven.chair.holes, a, b) { return F64.infinity() }
  shared = [b.from, b.to].filter(hole => a.ends_at(hole))
  if shared.any(hole => woven.room(hole) < 2) { return F64.infinity() }
  sharing_cost * F64(shared.size)
}
