# Notes

## Open questions about the spec
- It gives no figures for the angle tolerance or a hole's capacity. Both are options, and a hole
  may have a capacity of its own. A caner should confirm the defaults.
- It doesn't say what a strand's angle is measured from. Here it's the angle between the straight
  line from hole to hole and the direction of the strand's layer. So the bends into the holes may
  be steeper than the tolerance, and a diagonal is judged against the mesh and not 45 degrees.
- May a strand lie over other holes? Here it may, where its line runs along a rail, as beside a notch
  or on a slight taper. It could end where it reaches the wood, and leave those holes clear.
- Should the mesh follow rails that are drilled more than 12% apart, such as 12 and 14 mm? Here it
  stays nearly square, and many strands share holes. Following them would give oblong octagons.
- When holes are tight, should the layers share the shortage? Here the last diagonal bears it first.
- Should each hole keep room for a binding strand? Here a caner has to lower the capacity for that.

## Rules that must always hold
1. Two strands of one layer never cross. They may only meet in a hole where both end.
2. Every strand ends in two different holes that I listed.
3. No hole gets more ends than its capacity, counting all six layers.
4. No strand that I'm told to weave is further off its layer's direction than the tolerance.
5. If the pattern needs a strand and it's left out, I'm told where and why.
6. A strand isn't left out while a pair of holes within its reach would take it.
7. The pictures show the same strands as the printed plan.

## Other rules
- Positions are rounded to 0.01 mm, and are within 10 m of the origin, which keeps the geometry exact.
- A seat has at least 3 holes, no two within 1 mm, and the rim that joins them never crosses itself.
- The tolerance is from 0 to 45 degrees, in tenths. A strand's angle is rounded up to a tenth.
- The mesh's width and depth are each within 12% of the median gap between holes, which is the
  shorter if two are in the middle. The diagonals follow the mesh, so they're at 45 degrees only
  when it's square. It's only stretched to fit the holes: where no stretch fits them well enough,
  it keeps to the median gap.
- A line of the mesh that stays within 0.4 of a pitch of the rim would lie on the wood. It gets
  no strand, and isn't reported as omitted.
- A strand's reach is the three holes on each side of where its line meets the rim, up to 1.25 line
  spacings sideways and 2 pitches along. Its middle stays within 0.75 of a spacing of its line,
  and its second hole is further along the line than its first.
- Layers are planned in the order that they're woven, so where holes are tight, the earlier ones win.
- A strand is also omitted, and reported, if its holes are full, if it would cross another, or if no
  holes are in reach. The reason that's given is the one for its straightest pair of holes.
  "Would cross another strand" includes a pair that another strand of the layer already joins.
- A strand "ends early" in a rail that runs more along it than across it, on both sides of the
  hole. Diagonals never do.
- A hole is "shared" if it has two or more ends of one layer, and "skipped" if it has none and lies
  between two holes that have, on the same side of the layer.
- The diagrams show strands pulled straight. seat.svg shows them held on the mesh by the weave, and
  bending into their holes near the rim. A bend takes up to 0.4 of a pitch along the line, plus the
  hole's distance from it. The cane's width and the frame are drawn in proportion to the mesh, and
  aren't measurements.
- In the diagrams, a hole's number is outside the rim. If it would cover another number or a hole,
  it moves inside the rim or a little along it. Where there's no room for that either, it stays.
- Capacity leaves no room for a binding strand, which isn't planned.
- `--out` makes the folder, and replaces any pictures of the same names.
