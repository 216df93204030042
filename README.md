# Cane Seat Patterns

Plans the six layers of an octagonal cane pattern for a chair whose holes don't pair up neatly. It
fits an even mesh to the holes, and then picks two holes for each strand, ending strands early and
sharing or skipping holes where that keeps them parallel.

    stet build
    tmp/main examples/dining-chair.txt --out tmp/chair

That prints which holes to join in each layer. With `--out`, it also saves seat.svg, a picture of the
woven seat, and the diagrams layer-1.svg to layer-6.svg. They print at the seat's real size.

Saving makes the folder, and replaces any file there with one of those names, even your list of holes.
If a save fails, the folder may be left with old and new pictures mixed, so save again before you
weave from them. If your list of holes is a link that's inside the pictures' folder, and leads out of
it, it's refused with "access is denied". Name the file that it leads to instead.

## The holes
List them in order around the frame, either way round, with a line of `x y` for each, in millimetres.
x runs to the right as you face the chair, and y toward the front, so measure square to the chair's
centre line. A third number gives one hole its own capacity, such as 0 if it's plugged. `#` starts a
comment, and `-` as the file's name reads standard input. The plan numbers the holes from 1.

A plan is followed by a warning on standard error for each gap between neighbouring listed holes that's
more than three times the median gap, since one of them may be mistyped:

    cane: check holes 49 and 50, which are 2753 mm apart

A long gap may be real, so the plan, the pictures and the exit code don't change. Smaller slips aren't
caught, and a run that prints no plan gives no warning.

| Option | Default | |
|-|-|-|
| `-t`, `--tolerance DEGREES` | 8 | How far the line between a strand's holes may be off its layer's direction, from 0 to 45 in tenths |
| `-c`, `--capacity ENDS` | 6 | How many strand ends fit in a hole, over all six layers and any stitch |
| `-o`, `--out FOLDER` | | Where to save the pictures |
| `-l`, `--length MM` | | How long your canes are, from 1 to 100000. It adds the pieces and the cutting list |
| `--rail MM` | 20 | The rail's thickness, from 0 to 200. It needs `--length` |
| `--tail MM` | 100 | The spare at each end of a piece, from 0 to 1000. It needs `--length` |
| `-b`, `--binding STEP` | | How many holes it is from one stitch to the next, from 1 to 10. It adds the binding |

## The mesh
Where the holes of two opposite rails face each other at an even spacing, the mesh takes that spacing,
so they're woven hole to hole and the octagons may be oblong. That includes the sides of a tapered
chair, and holes that are drilled up to half a millimetre off. The limit is 30% from the median gap
between holes, and the mesh never goes past it. Without such rails, it keeps within 12%.

One odd gap doesn't hide such rails, so long as it leaves an even run with more than half of their
gaps. If it's in the very middle, it may. Where the rails' spacing is within 12% of the median gap, the
mesh is fitted to all of the holes, so there an odd gap can stretch it a little.

The median gap and the mesh are those that you'd get with the plugged holes unlisted. If fewer than
three holes are unplugged, they all count. Plugged holes still have numbers, show in "skips", and lie
on the way of the loops and the binding.

On an evenly drilled rectangle whose spacings are within that limit, the diagonals share and skip
nothing, given the default tolerance and capacity. Each diagonal layer has one pair of holes too many,
and leaves out the pair at its right-hand corner. The positions have to be right to about 0.1 mm. The
limit holds for even rectangles too, so one whose spacings are past it still shares and skips holes.

## The plan
    tmp/main examples/dining-chair.txt --tolerance 3

Each strand has its holes and its angle. Here are some of the lines:

    Layer 1, first front-to-back: 26 strands, 0 omitted
       80 to  72   0.1°  ends early at 80
    Layer 5, diagonal from the back left: 43 strands, 2 omitted
       80 to  64   0.1°  shares 80
      skips 6, 32, 39, 67
      omitted near 74 to 71: the straightest pair of holes is 6.8° off

The exit code is 0 for a plan, even one with omissions, 1 for a mistake in the holes, and 2 for a
bad option, canes that are too short, or a file that can't be read or written.

## Pieces, and what to cut
With `--length`, each layer's strands are joined into long pieces, and the plan ends with the canes
to buy and the pieces to cut from each. Here are some of the lines for a very small seat:

      piece 1, 452 mm: 2 to 11, 10 to 3, 4 to 9

    Cutting list: 6 pieces, 2950 mm, from 1 cane of 3000 mm
      cane 1, 50 mm left: 5, 6, 1, 3, 2, 4

Piece 1 comes up hole 2, goes down 11, loops under the rail, comes up 10, and so on. A loop follows the
rim, and passes one hole at most, not counting plugged ones. A piece's cut is its strands, its loops,
two rail thicknesses for each strand, and two tails. Each strand, and each gap of a loop, is measured
straight and rounded up to a whole millimetre. Nothing is added for weaving over and under.

The longest pieces are cut first, each from the first cane that has enough left. That doesn't always
use the fewest canes. If some strand won't fit a cane even alone, nothing is printed or saved, and
the message gives the least length that would do.

The diagrams show each loop as a purple arch outside the rim. A purple arrow marks where a piece starts
and which way it goes, and its number is white on a purple tag.

## The binding
    tmp/main examples/dining-chair.txt --binding 6

After layer 6, and before any cutting list, that adds the binding's length and where to stitch it:

    Binding: 1291 mm, 14 stitches
      stitch at 1, 7, 13, 19, 31, 37, 43, 49, 61, 67, 73, 79, 85, 91
      omitted at 25, 55: no room for two more ends

The length goes right round the rim, with each gap measured straight and rounded up to a whole
millimetre, and no rails or tails. The stitches are at hole 1, and then at every STEP holes.

A stitch is two more ends in its hole. If that would put the hole over its capacity, as it always does
a plugged one, the stitch is omitted and isn't counted. The third line is only there if that happens.
The strands never move to make room. If your holes can take more, give them a higher capacity, though
the layers may then use it too.

The binding and its stitches aren't pieces, aren't in the cutting list, and aren't drawn.

## What's proved, and what's tested
The proofs are about the plan that the program works out. For every rule below, these are only tested:
- reading your holes, their capacities and the options
- printing the plan, with its numbers and counts, and drawing the pictures
- the formula for the distance between two holes
- that the program makes a plan, and doesn't crash

These are proved of the strands. The first four hold because each strand is checked as it's added.

| Proved | Where the proof stops |
|-|-|
| Every strand ends in two different listed holes. | |
| No hole takes more ends than its capacity. | |
| Two strands of one layer only meet in a hole where both end, whether both are pulled straight or both are bent by the weave. | That's about their centre lines, and not the cane's width. |
| The line between a strand's holes is within the tolerance of its layer's direction, on the mesh as it's printed. | The bends into its holes may be steeper. The table that turns slopes into degrees is only tested, at every tenth of a degree. |
| Every line of the mesh that was found to need a strand gets one, or is recorded as omitted. | Finding those lines is only tested. So is that each strand lies along its own line. |
| A strand is only omitted if no pair of holes that was found in its reach would take it. The reason is true of the straightest pair. | Finding those pairs is only tested. So is that a strand which "would cross another" really would, and which holes an omission is "near". |
| Looking for a strand that "already joins" two holes finds one if its layer has one, and never a wrong one. | Choosing between that message and "would cross another" is only tested. |
| The mesh's width and depth, as printed, are within 30% of the median gap between unplugged holes, and within 12% if every such gap is. | Listing those gaps is only tested. So is that the mesh fits the holes, or follows facing rails. |
| Listing a plugged hole never changes the mesh, if three holes are unplugged. | That it leaves the strands alone is only tested, on one rectangle. It can change them, since it's part of the rim. |

These are proved of the pieces, whenever `--length` is given.

| Proved | Where the proof stops |
|-|-|
| A layer's pieces weave each of its strands once, in order, and nothing else. | Listing a layer's strands in order is only tested. |
| Between one strand and the next, a piece loops along the rim to a different hole, past at most one that isn't plugged. | That it takes the shorter way, and that a piece takes all the strands that it can, are only tested. |
| A piece's cut is the sum of its strands, loops, rails and tails, with each strand rounded up to a whole millimetre. | Adding up a loop's gaps is only tested. |
| Every piece is cut from exactly one cane. No cane's cuts exceed its length, and what's left is the rest. | The order of cutting is only tested. |
| Canes are refused as too short if some strand won't fit alone, and only then. | The least length in the message is only tested. |

These are proved of the binding, whenever `--binding` is given.
- Each stitch is in a different listed hole, and they're in rising order.
- No hole takes more ends than its capacity, counting two for a stitch.
- Hole 1 and every STEP holes after it get a stitch if they have room, and are otherwise recorded as
  omitted. No other hole is stitched or omitted.
- The length is the sum of all the rim's gaps, each rounded up to a whole millimetre.

These are tested on generated seats, which are lopsided, notched, spiky, mirrored or badly drilled.
Positions are judged by separate, plain geometry, to 0.01 mm.
- The lines that are found are just those that get clear of the wood. The test walks each line in
  steps down to a fiftieth of a pitch.
- The pairs of holes that are tried are just those within the reach that NOTES.md gives.
- Each strand is held on its own line of the mesh, and only leaves it to bend into its holes.
- An evenly drilled rectangle gets a perfect pattern, with nothing shared, skipped or omitted, if its
  spacings are within 30% of the median gap. A round seat keeps its octagons nearly square.
- An even rectangle gets the same strands from any origin. NOTES.md has the exceptions for positions
  that are finer than 0.01 mm.
- On a tapered chair, each facing pair of side holes gets one strand in each crosswise layer, even
  if they're drilled half a millimetre off.
- On a rectangle with one odd gap in its facing rails, the mesh follows their longer run.
- The printed plan has every strand and omission. Its angles, reasons and "near" holes are true, and
  so are "ends early", "shares" and "skips".
- The warnings are just those that are worked out separately, whichever hole is moved.
- The pictures show just the printed strands, and the diagrams mark just the printed holes.
- On stepped seats, each hole's number is beside it, and covers no other number or hole.
- The printed pieces are those that a slow, separate search finds, and the layers' other lines are
  the same as without `--length`.
- The diagrams show just the printed pieces' loops and starts. No piece's number covers a hole, a
  hole's number or another piece's.
- The printed binding is the one that's worked out separately from the printed strands, and the layers
  are the same as without `--binding`.

These are only tested on a few fixed cases: the options and exit codes, refusing a bad list of holes,
that tapered and round seats are woven in full, the over and under in seat.svg, and that `--binding`
leaves the pieces, the cutting list and the pictures alone. The scripts in test/ check the built program's plan
and files, up to a seat that's 20 m wide. No real chair has been caned from a plan.
