# Notes

## Open questions about the spec
- What should happen to a binding's stitch whose hole has no room for its two ends? The ticket asks
  for one at every STEP holes, but no hole may go over its capacity, and no strand may change. Here
  it's omitted, and reported on an extra line. Should it move to a nearby hole instead? This comes up
  at any plugged hole, and at 10 holes of examples/dining-chair.txt with `--binding 1`.
- Should facing rails with an odd gap keep their own spacing when it's within 12% of the median gap?
  The ticket keeps the present rule, by which such a mesh is fitted to all of the holes. That often
  spreads the odd gap out and still weaves hole to hole, but not always. With 24 gaps of 12.7 mm
  across, and 22 of 13.9 mm down of which the seventh is 18.9, the rows are 13.4 mm and share holes.
- Should an even rectangle's diagonals be perfect when its spacings are more than 30% apart? Rule 8
  keeps the mesh from following those, so they still share and skip holes.
- Should positions be kept finer than 0.01 mm, for rule 17? A rectangle in inches rounds differently
  from another origin. That can still change a strand, but only if the mesh can't follow its spacings,
  if holes are full, or at a tolerance so near 0 that the rounding alone puts a strand past it.

## Rules that must always hold
1. Two strands of one layer never cross. They may only meet in a hole where both end.
2. Every strand ends in two different holes that I listed.
3. No hole gets more ends than its capacity, counting all six layers and two for a stitch.
4. No strand that I'm told to weave is further off its layer's direction than the tolerance.
5. If the pattern needs a strand and it's left out, I'm told where and why. The reason is true, and
   when it names two joined holes, that layer lists a strand between them.
6. A strand isn't left out while a pair of holes within its reach would take it.
7. The pictures show the same strands as the printed plan.
8. The mesh's width and depth are each within 30% of the median gap.
9. A layer's pieces weave each of its printed strands exactly once, and nothing else. A loop joins
   two different holes along the rim, and passes at most one hole that isn't plugged.
10. Every piece is cut from exactly one cane, and no cane's cuts add up to more than its length.
11. The diagrams show the same loops and starts as the printed pieces.
12. `--length` never changes a strand, an omission or seat.svg.
13. `--binding` never changes a strand, an omission, a piece, the cutting list or a picture.
14. Each stitch is in a different hole that I listed, and the count is that of the holes printed
    after "stitch at".
15. A stitch that I asked for is only left out if its hole has no room for it, and then I'm told.
16. Listing a plugged hole never changes the mesh, if three holes are unplugged.
17. An even rectangle gets the same strands wherever I measure from.

## Other rules
- Positions are rounded to 0.01 mm, and are within 10 m of the origin, which keeps the geometry exact.
- A seat has at least 3 holes, no two within 1 mm, and the rim that joins them never crosses itself.
- A long gap is looked for between all listed holes, plugged ones too, and held against the median gap
  of the unplugged ones. A run that prints no plan gives no such warning.
- The tolerance is from 0 to 45 degrees, in tenths. The defaults are 8 degrees and 6 ends.
- A strand's angle is from hole to hole, against its layer's direction, and is rounded up to a tenth.
  So the bends into the holes may be steeper than the tolerance.
- The median gap between holes is the shorter if two are in the middle.
- The median gap and the mesh come from the unplugged holes alone, even if their rim would cross
  itself or lie along one line. For a strand's reach, as for all else, plugged holes stay on the rim.
- Where the holes of opposite rails face each other at an even spacing within 30% of the median gap,
  the mesh takes that spacing, for its width and its depth alike. The spacing is measured square to
  the strands, and not along a tapered rail. Holes may be drilled half a millimetre off.
- Rails count as facing if, on each side of the seat, more than half of the gaps go from one line of
  the mesh to the next, to within about 1 mm. So a few gaps may be odd, as at a corner, and rails
  that are only just past 30% may get a mesh at that limit.
- Where an odd gap breaks facing rails, the mesh follows the even run that has more than half of their
  gaps. A gap within 2 mm of a whole number of spacings may be taken for drilling, and averaged in.
- Unless facing rails need more, the width or depth is within 12% of the median gap, and so are both
  on a seat whose every gap is within 12% of it. Such a mesh is fitted to all of the holes, odd ones
  too. Where no stretch fits them well enough, it keeps to the median gap.
- The owner has decided that tapered sides stay as they are. A seat whose every gap is within 12% of
  the median keeps its nearly square mesh, even if its rows are further off. The limit of 30% is held
  against the rows, so sides that are drilled nearly 30% closer may be past it.
- A rectangle is even if its unplugged holes, which include its corners, are each within 0.1 mm of
  equal gaps. Its lines keep to its holes, though the mesh's width and depth are rounded to 0.01 mm.
  Angles and the limits of 12% and 30% go by those rounded figures.
- Where the mesh follows an even rectangle, each diagonal layer leaves out just the pair of holes at its
  right-hand corner. If the tolerance or a full hole forbids that, it's planned as on any other seat.
- The diagonals follow the mesh, so they're at 45 degrees only when it's square.
- A line of the mesh that stays within 0.4 of a pitch of the rim would lie on the wood. It gets
  no strand, and isn't reported as omitted.
- A strand's reach is the three holes on each side of where its line meets the rim, up to 1.25 line
  spacings sideways and 2 pitches along. Its middle stays within 0.75 of a spacing of its line,
  and its second hole is further along the line than its first.
- A strand may lie over other holes, where its line runs along a rail.
- Layers are planned in the order that they're woven, so where holes are tight, the earlier ones win.
- A strand is also omitted, and reported, if its holes are full, if it would cross another, or if no
  holes are in reach. The reason that's given is the one for its straightest pair of holes.
  An angle past the tolerance is told first, then a full hole, and then that a strand of the layer
  already joins that pair, with the holes in that strand's order. Any other clash "would cross".
- A strand "ends early" in a rail that runs more along it than across it, on both sides of the
  hole. Diagonals never do.
- A hole is "shared" if it has two or more ends of one layer, and "skipped" if it has none and lies
  between two holes that have, on the same side of the layer. That also goes where two strands meet
  end to end.
- The diagrams show strands pulled straight. seat.svg shows them held on the mesh by the weave, and
  bending into their holes near the rim. A bend takes up to 0.4 of a pitch along the line, plus the
  hole's distance from it. The cane's width and the frame are drawn in proportion to the mesh, and
  aren't measurements.
- In the diagrams, a hole's number is outside the rim. If it would cover another number or a hole,
  it moves inside the rim or a little along it. Where there's no room for that either, it stays.
  It also keeps off the arrow at a piece's start if it can, and never hides one.
- A piece weaves consecutive strands of one layer, alternately as printed and reversed. Each piece in
  turn takes as many as it can, and starts with a reversed strand only if it then takes more.
- A hole is plugged if its capacity is 0, whether its own line or `--capacity` says so. A loop may pass
  any number of those, and each gap on its way is still measured and rounded up by itself.
- The owner has decided that where a loop may go either way round, "the shorter" is the one that takes
  less cane, with each gap rounded up as in the cut. On a tie, it goes the way that the holes are listed.
- Pieces are cut longest first, and the lower number first on a tie. Each comes from the first cane
  that has enough left, or else from a new one.
- A loop is drawn bowed out from the rim, and around any hole that it passes, so that it can be seen.
- A piece's number never covers a hole, a hole's number or another piece's. It's on the piece's first
  strand, near the start. Where that's crowded it moves away, on a thin line from its hole.
- The layers keep no room for the binding's stitches, which only get what's left. An omitted stitch
  changes neither the other stitches nor the binding's length.
- If no stitch has room, the binding has "0 stitches", and there's no "stitch at" line.
- `--out` makes the folder, and replaces any file that has a picture's name. A failed save may leave
  old and new pictures mixed.
