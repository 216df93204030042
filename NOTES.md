# Notes

## Open questions about the spec
- It gives no figures for the angle tolerance or a hole's capacity. Both are options, and a hole
  may have a capacity of its own. A caner should confirm the defaults.
- It doesn't say what a strand's angle is measured from. Here it's the angle between the straight
  line from hole to hole and the direction of the strand's layer.

## Rules that must always hold
1. Two strands of one layer never cross. They may only meet in a hole where both end.
2. Every strand ends in two different holes that I listed.
3. No hole gets more ends than its capacity, counting all six layers.
4. No strand that I'm told to weave is further off its layer's direction than the tolerance.
5. If the pattern needs a strand and it's left out, I'm told where and why.
6. A strand isn't left out while a pair of holes within its reach would take it.
7. The pictures show the same strands as the printed plan.
