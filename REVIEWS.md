# Reviews

## 2027-01-07, of d9fe4ee
Two bugs were found. Neither is in the binding, the pieces or the cutting list.

### What was tried
- 4,000 random seats (tapered, hollow, oval, spiky, turned and plugged) with random options. A separate
  program checked their angles, crossings, capacities, pieces, canes and binding, and that `--binding`
  changes no other line and no picture. Nothing differed, and nothing panicked.
- Over 30,000 seats with facing rails: at exactly 12% and 30%, badly drilled, bowed, with round corners,
  with missing holes and with odd gaps. The odd gaps gave bug 1.
- The options' limits, odd text, a list that's cut short or given twice, pipes, links, and a failed save.
- Seats 20 m wide, with pieces, binding and pictures, which take about 3 s.
- One seat.svg and one diagram, by eye.

### Bug 1: one odd gap can make the mesh ignore facing rails
Take a rectangle with 24 gaps of 12.7 mm along the back and the front, and 22 of 15.9 mm along each side,
except that the sixth gap from the back is 20 mm on both sides. Every hole faces another.

    awk -v at=6 -v odd=20 'BEGIN {
      for (i = 1; i <= 22; i++) y[i] = y[i-1] + (i == at ? odd : 15.9)
      for (i = 0; i < 24; i++) print i * 12.7, 0
      for (i = 0; i < 22; i++) print 304.8, y[i] + 0
      for (i = 24; i > 0; i--) print i * 12.7, y[22]
      for (i = 22; i > 0; i--) print 0, y[i] }' | tmp/main - --length 3000

**The right answer** is a mesh of 12.7 by about 15.9 mm, with 21 strands in each crosswise layer.
NOTES.md says that rails face if more than half of their gaps go from one line of the mesh to the next,
"so a few gaps may be odd". Here 16 of the 22 do so exactly, and 15.9 is 25% from the median gap.

**The program** lays 27 rows on the 21 pairs of holes. 84 strands share a hole, and one is lost:

    92 holes, mesh of 12.7 by 12.44 mm, tolerance 8.0°: 199 strands, 1 omitted
    Layer 2, first crosswise: 27 strands, 0 omitted
      omitted near 30 to 69: hole 30 is full
    Cutting list: 30 pieces, 73381 mm, from 29 canes of 3000 mm

With `odd=21`, which is odder still, or with `at=5`, it gives 15.9 mm, omits nothing and needs 24 canes.
It also goes wrong with `odd=12`, and with `at=7` and an `odd` of 10, 11, 20, 21 or 22.

Closer holes are skipped instead. With 26 gaps of 12 mm across, and sides of 4 gaps of 10 mm, one of 5 and
11 of 10, the rows are 11.41 mm apart and not 10. Layer 2 has 13 strands for 15 pairs.

### Bug 2, a small one: a linked list of holes is refused if the pictures go in its folder

    mkdir tmp/job
    ln -s ../../examples/dining-chair.txt tmp/job/holes.txt
    tmp/main tmp/job/holes.txt --out tmp/job

**The right answer** is the plan and its pictures, since the file can be read and the folder written.
The same link works with `--out` set to another folder.

**The program** exits with 2 and "access is denied", after advice about editing package.stet. No data is lost.

### For the owner to decide
1. Should plugged holes count toward the median gap? Take a rectangle of 24 by 22 gaps of 12.7 mm, whose
   back and front were drilled again, and list a plugged hole in the middle of each of their gaps. The mesh
   halves to 6.35 mm, and 90 strands are omitted. With those holes unlisted, the pattern is perfect.
2. Should a cut allow for the weave? As README.md says, nothing is added for going over and under, so that
   comes out of the tails, however long the piece. So do the bends into the holes, which add up to 2.5 mm
   to a strand of the example chair.
3. Should a stitch with no room move to a nearby hole? That's still open in NOTES.md. At the default
   capacity, the example chair loses 2 of 16 stitches with `-b 6`, and each leaves 12 gaps of binding
   unstitched. With `-c 8`, it loses none even at `-b 1`.
4. Saving did replace a list of holes named seat.svg, and a failed save did leave only some of the new
   pictures. You've already accepted both, and README.md warns of them.

## 2027-01-08, of 30ac2dd
One small bug was found, in the diagonals. The code hasn't changed since the review above.

### What was tried
- 50,000 tapered, oval, waisted and kidney-shaped seats, many with staggered, re-drilled, plugged or missing
  holes. None panicked. They gave "it would cross another strand" 38 times, and separate geometry found
  each to be true, but see question 3.
- The diagrams of 3,000 of them, with pieces. All are well-formed XML, no two holes' numbers overlap, and no
  tag or number hides a short strand or omission.
- 1,500 chairs, each also listed backward, from another hole and from another origin, and mirrored. Only 9
  changed their mesh or their counts, each by one strand when mirrored.
- Nearly 19,000 stools, benches and lopsided chairs with facing rails, drilled up to exactly half a
  millimetre off in regular patterns. Layer 2 always joined just the facing pairs.
- The example chair with each hole plugged in turn, and with each position mistyped.
- Over 5,000 rectangles that are drilled in sixteenths of an inch, which gave the bug.

### Bug 3, a small one: a rectangle that's evenly drilled in inches gets shared holes
This seat is 15 by 13.5 inches, with a hole every 3/8 inch, which is 9.525 mm.

    awk -v gap=9.525 'BEGIN {
      for (i = 0; i < 40; i++) print i * gap, 0
      for (i = 0; i < 36; i++) print 40 * gap, i * gap
      for (i = 40; i > 0; i--) print i * gap, 36 * gap
      for (i = 36; i > 0; i--) print 0, i * gap }' | tmp/main - --binding 1

**The right answer** has parallel diagonals, no shared hole and all 152 stitches, as with `gap=9.52` or
`gap=9.53`. README.md says that an evenly drilled rectangle "gets a perfect pattern, with nothing shared or
omitted", and the owner asked for that in the ticket of 5f32440.

**The program** squeezes a crooked, full-length strand between two neighbours in each diagonal layer. Six
strands share holes, and two stitches lose their room. These lines are from layer 5 and the binding:

        2 to  80   0.0°  shares 2
        2 to  79   0.8°  shares 2, 79
        3 to  79   0.0°  shares 79
      omitted at 39, 79: no room for two more ends

Of the rectangles from about 250 to 450 mm each way, 81 of 484 share holes at 3/8 inch, and 11 of 361 at
7/16 inch. None does at 12 or 12.7 mm. At 5/8 inch it was only seen on benches.

### For the owner to decide
1. Should a gap that's far longer than the rest bring a warning? In the example chair, type hole 50's
   `307.2` as `3072`. The plan's first line is unchanged, with "188 strands, 0 omitted", but the binding is
   6796 mm and not 1291. Of 446 slips of a decimal point or a sign that move a hole 50 mm or more, 234 were
   accepted, and 64 of those omitted nothing.
2. Should an even rectangle's diagonals keep their unused pair of holes at a corner? Each diagonal layer has
   one pair too many, and where it falls depends on where you measure from. On your 24 by 22 gaps of 12.7 by
   15.9 mm, layer 6 "skips 23, 71", which leaves a full-length gap in its diagram. Add 100 to every x, and it
   "skips 4, 90". At 12 mm, 267 of 324 chair-sized rectangles have such a skip.
3. Should "it would cross another strand" have other words where the two only touch once they're woven?
   That was so for 36 of the 38, all beside staggered holes. The diagram then shows no crossing, which is
   what misled you before. Layer 2 of this seat has one, with `-t 3`: 0 0, 12 10, 24 9, 36 14, 48 9, 60 10,
   72 0, 72 12, 72 24, 72 36, 60 36, 48 36, 36 36, 24 36, 12 36, 0 36, 0 24, 0 12.
4. Should a strand be omitted if, pulled straight, it lies wholly on the wood? On that seat, layer 2 joins
   2 to 5 along the back rail. That counts as the strand for the line from hole 18, so no omission is
   reported there. It's rare, and was also seen on seats with plugged holes.
