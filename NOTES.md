# Notes

## Rules that must always hold
1. Two strands of one layer never cross. They may only meet in a hole where both end.
2. Every strand ends in two different holes that I listed.
3. No hole gets more ends than its capacity, counting all six layers and two for a stitch.
4. No strand that I'm told to weave is further off its layer's direction than the tolerance.
5. If the pattern needs a strand and it's left out, I'm told where and why. The reason is true, and
   when it names two joined holes, that layer lists a strand between them.
6. A strand isn't left out while a pair of holes within its reach would take it.
7. The pictures show the same strands as the printed plan.
8. The mesh's width and depth are each within 30% of the median gap.
9. A layer's pieces weave each of its printed strands exactly once, and nothing else. A loop joins
   two different holes along the rim, and passes at most one hole that isn't plugged.
10. Every piece is cut from exactly one cane, and no cane's cuts add up to more than its length.
11. The diagrams show the same loops and starts as the printed pieces.
12. `--length` never changes a strand, an omission or seat.svg.
13. `--binding` never changes a strand, an omission, a piece, the cutting list or a picture.
14. Each stitch is in a different hole that I listed, and the count is that of the holes printed
    after "stitch at".
15. A stitch that I asked for is only left out if its hole has no room for it, and then I'm told.
16. Listing a plugged hole never changes the mesh, if three holes are unplugged.
17. An even rectangle gets the same strands wherever I measure from. The exception is for positions
    finer than 0.01 mm, as in inches, which round differently from another origin. That can change a
    strand, but only if the mesh can't follow the spacings, if holes are full, or at a tolerance so
    near 0 that the rounding alone puts a strand past it.

## Other rules
These are the ones that neither SPEC.md nor README.md gives.

### The holes
- Positions are rounded to 0.01 mm, and each x and y is within 10 m of the origin. A seat has at least
  3 holes, no two within 1 mm, and a rim that never crosses itself.
- A hole is plugged if its capacity is 0, whether its own line or `--capacity` says so.
- The median gap is the shorter if two are in the middle. It and the mesh come from the unplugged holes
  even if their rim would cross itself or lie along one line. For all else, such as a strand's reach
  and the warnings of long gaps, plugged holes stay on the rim.

### The mesh
- The width and the depth are rounded to 0.01 mm, and angles and the limits of 12% and 30% go by those
  figures. README.md has three kinds of mesh, and the first of these that applies wins:
  1. A rectangle is even if its unplugged holes, which include its corners, are each within 0.1 mm of
     equal gaps. If the limits allow both spacings, the lines keep to its holes despite the rounding.
  2. Rails face each other if, on each side of the seat, more than half of the gaps go from one line to
     the next, to within about 1 mm. So a few gaps may be odd, and rails that are only just past 30% may
     get a mesh at that limit. An odd gap within 2 mm of a whole number of spacings may be averaged in,
     and otherwise the mesh follows the longer even run. The spacing is measured square to the strands,
     so tapered sides that are drilled nearly 30% closer may be past the limit. A seat whose every gap
     is within 12% of the median gap stays nearly square, even if its rows are further off.
  3. Any other width or depth is fitted as for a nearly square mesh. Where no stretch fits the holes
     well enough, it keeps to the median gap.
- The diagonals follow the mesh, so they're at 45 degrees only when it's square.
- A line of the mesh that stays within 0.4 of a pitch of the rim would lie on the wood. It gets
  no strand, and isn't reported as omitted.

### The strands
- A strand's reach is the three holes on each side of where its line meets the rim, up to 1.25 line
  spacings sideways and 2 pitches along. Its middle stays within 0.75 of a spacing of its line,
  and its second hole is further along the line than its first. It may lie over other holes, where its
  line runs along a rail.
- Layers are planned in the order that they're woven, so where holes are tight, the earlier ones win.
- If the tolerance or a full hole keeps an even rectangle's diagonal layer from its usual pairs of holes,
  that layer is planned as on any other seat.
- A strand's angle is rounded up to a tenth of a degree.
- A strand is omitted if no holes are in reach, and otherwise for the reason that stops its straightest
  pair. An angle past the tolerance is told first, then a full hole, and then that a strand of the layer
  already joins that pair, with the holes in that strand's order. Any other clash "would cross".
- A strand "ends early" in a rail that runs more along it than across it, on both sides of the
  hole. Diagonals never do.
- A hole is "shared" if it has two or more ends of one layer, and "skipped" if it has none and lies
  between two holes that have, on the same side of the layer. That also goes where two strands meet
  end to end.

### The pieces and the binding
- A piece weaves consecutive strands of one layer, alternately as printed and reversed. Each piece in
  turn takes as many as it can, and starts with a reversed strand only if it then takes more. Pieces of
  the same length are cut in the order of their numbers.
- Where a loop may go either way round, it goes the way that takes less cane, with each gap rounded up
  as in the cut, even at a plugged hole. On a tie, it goes the way that the holes are listed.
- An omitted stitch changes neither the other stitches nor the binding's length. If no stitch has room,
  the binding has "0 stitches", and there's no "stitch at" line.

### The pictures
- The diagrams show strands pulled straight. seat.svg shows them held on the mesh by the weave, and
  bending into their holes near the rim. A bend takes up to 0.4 of a pitch along the line, plus the
  hole's distance from it. The cane's width and the frame are drawn in proportion to the mesh, and
  aren't measurements.
- In the diagrams, a hole's number is outside the rim. If it would cover another number or a hole,
  it moves inside the rim or a little along it. Where there's no room for that either, it stays.
  It also keeps off the arrow at a piece's start if it can, and never hides one.
- A loop's arch goes around any hole that it passes, so that it can be seen.
- A piece's number never covers a hole, a hole's number or another piece's. It's on the piece's first
  strand, near the start. Where that's crowded it moves away, on a thin line from its hole.
