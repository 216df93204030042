# Cane Seat Patterns

This command plans the six layers of an octagonal cane pattern for a chair whose holes don't pair up
neatly. You give it the positions of the holes. It tells you which two holes each strand should join,
and where strands have to end early, share a hole or skip one to stay parallel. It also draws the woven
seat and a diagram of each layer.

## A first plan
Build the program, and run it on a tiny stool of 14 holes:

    stet build
    tmp/main examples/stool.txt --out tmp/stool

It prints this plan:

    14 holes, mesh of 12 by 12 mm, tolerance 8.0°: 20 strands, 0 omitted

    Layer 1, first front-to-back: 3 strands, 0 omitted
        2 to  11   0.0°
        3 to  10   0.0°
        4 to   9   0.0°

    Layer 2, first crosswise: 2 strands, 0 omitted
       14 to   6   0.0°
       13 to   7   0.0°

    Layer 3, second front-to-back: 3 strands, 0 omitted
        2 to  11   0.0°
        3 to  10   0.0°
        4 to   9   0.0°

    Layer 4, second crosswise: 2 strands, 0 omitted
       14 to   6   0.0°
       13 to   7   0.0°

    Layer 5, diagonal from the back left: 5 strands, 0 omitted
       13 to  11   0.0°
       14 to  10   0.0°
        1 to   9   0.0°
        2 to   8   0.0°
        3 to   7   0.0°

    Layer 6, diagonal from the back right: 5 strands, 0 omitted
        2 to  14   0.0°
        3 to  13   0.0°
        4 to  12   0.0°
        5 to  11   0.0°
        6 to  10   0.0°

The holes are numbered from 1, in the order that they're listed. So the first strand runs from hole 2 to
hole 11, and is 0.0° off its layer's direction. The *mesh* is the even grid that the program fits to
your holes, and that the strands follow. Here each of its cells, which holds one octagon, is 12 mm wide
and 12 mm deep.

`--out` saves seat.svg, a picture of the woven seat, and the diagrams layer-1.svg to layer-6.svg. They
print at the seat's real size. Take care over the folder that you name:
- Saving makes the folder, and replaces any file there with one of those names, even your list of holes.
- If a save fails, the folder may be left with old and new pictures mixed, so save again before you
  weave from them.
- If your list of holes is a link that's inside the folder, and leads out of it, it's refused with
  "access is denied". Name the file that it leads to instead.

## Listing your holes
List them in order around the frame, either way round, with a line of `x y` for each, in millimetres.
x runs to the right as you face the chair, and y toward the front, so measure square to the chair's
centre line. A third number gives one hole its own capacity, which is how many strand ends fit in it.
A plugged hole has a capacity of 0. `#` starts a comment, and `-` as the file's name reads standard
input.

The *rim* is the outline that you get by joining each hole to the next. The *median gap* is the middle
one of the distances between neighbouring unplugged holes, so it's the chair's usual spacing.

After a plan, there's a warning on standard error for each gap between neighbouring listed holes that's
more than three times the median gap, since one of them may be mistyped:

    cane: check holes 49 and 50, which are 2753 mm apart

A long gap may be real, so the plan, the pictures and the exit code don't change. Smaller slips aren't
caught, and a run that prints no plan gives no warning.

## Options and exit codes
| Option | Default | What it sets |
|-|-|-|
| `-t`, `--tolerance DEGREES` | 8 | How far the line between a strand's holes may be off its layer's direction, from 0 to 45 in tenths |
| `-c`, `--capacity ENDS` | 6 | How many strand ends fit in a hole, over all six layers and any stitch |
| `-o`, `--out FOLDER` | | Where to save the pictures |
| `-l`, `--length MM` | | How long your canes are, from 1 to 100000. It adds the pieces and the cutting list |
| `--rail MM` | 20 | The rail's thickness, from 0 to 200. It needs `--length` |
| `--tail MM` | 100 | The spare at each end of a piece, from 0 to 1000. It needs `--length` |
| `-b`, `--binding STEP` | | How many holes it is from one stitch to the next, from 1 to 10. It adds the binding |

The exit code is 0 for a plan, even one with omissions. It's 1 for a mistake in the holes, and 2 for a
bad option, canes that are too short, or a file that can't be read or written.

## The plan for an uneven chair
The dining chair is wider at the front, and was drilled by hand. This plans it with a tight tolerance:

    tmp/main examples/dining-chair.txt --tolerance 3

Here are some of the lines:

    Layer 1, first front-to-back: 26 strands, 0 omitted
       80 to  72   0.1°  ends early at 80
    Layer 5, diagonal from the back left: 43 strands, 2 omitted
       80 to  64   0.1°  shares 80
      skips 6, 32, 39, 67
      omitted near 74 to 71: the straightest pair of holes is 6.8° off

The first of those strands ends in a side rail, and doesn't reach the back. The second shares hole 80
with another strand, and its layer leaves holes 6, 32, 39 and 67 unused. The last line is for a strand that
the pattern needs, but that's left out because it can't meet the tolerance.

## How the mesh is fitted
The mesh's *pitch* is the distance from one of its columns or rows to the next. The plan prints both, as
the width and the depth. Where a length is given in pitches, it goes by their average.

**Most seats get a nearly square mesh,** whose width and depth are within 12% of the median gap. It's
fitted to all of the holes, so an odd gap can stretch it a little, and can cause shared holes.

**Facing rails can take it as far as 30%, and never further.** Where the holes of two opposite rails
face each other at an even spacing that's past 12%, the mesh takes that spacing. They're then woven hole
to hole, and the octagons are oblong. That includes the sides of a tapered chair, and holes that are
drilled up to half a millimetre off. One odd gap doesn't hide such rails, so long as it leaves an even
run with more than half of their gaps. If it's in the very middle, it may.

**An evenly drilled rectangle's diagonals share and skip nothing,** given the default tolerance and
capacity. Each diagonal layer has one pair of holes too many, and leaves out the pair at its right-hand
corner. The positions have to be right to about 0.1 mm. The limit of 30% holds here too, so a rectangle
whose spacings are past it still shares and skips holes.

**Plugged holes don't count.** The median gap and the mesh are those that you'd get with them unlisted,
unless that leaves fewer than three holes, when they all count. Plugged holes still have numbers, show
in "skips", and lie on the way of the loops and the binding.

## Pieces, and what to cut
If you give the length of your canes, each layer's strands are joined into long pieces:

    tmp/main examples/stool.txt --length 3000

Each layer then lists its pieces, and the plan ends with the canes to buy and the pieces to cut from
each. Here are the first layer's piece and the end of the plan:

      piece 1, 452 mm: 2 to 11, 10 to 3, 4 to 9

    Cutting list: 6 pieces, 2950 mm, from 1 cane of 3000 mm
      cane 1, 50 mm left: 5, 6, 1, 3, 2, 4

Piece 1 comes up hole 2, goes down 11, loops under the rail, comes up 10, and so on. A loop follows the
rim, and passes one hole at most, not counting plugged ones. A piece's cut is its strands, its loops,
two rail thicknesses for each strand, and two tails. Each strand, and each gap of a loop, is measured
straight and rounded up to a whole millimetre. Nothing is added for weaving over and under.

The longest pieces are cut first, each from the first cane that has enough left. That doesn't always
use the fewest canes. If some strand won't fit a cane even alone, nothing is printed or saved, and
the message gives the least length that would do.

The diagrams show each loop as a purple arch outside the rim. A purple arrow marks where a piece starts
and which way it goes, and its number is white on a purple tag.

## The binding
The binding is the wide cane that's laid along the rim at the end, and is held down by stitches.

    tmp/main examples/dining-chair.txt --binding 6

After layer 6, and before any cutting list, that adds the binding's length and where to stitch it:

    Binding: 1291 mm, 14 stitches
      stitch at 1, 7, 13, 19, 31, 37, 43, 49, 61, 67, 73, 79, 85, 91
      omitted at 25, 55: no room for two more ends

The length goes right round the rim, with each gap measured straight and rounded up to a whole
millimetre, and no rails or tails. The stitches are at hole 1, and then at every STEP holes.

A stitch is two more ends in its hole. If that would put the hole over its capacity, as it always does
a plugged one, the stitch is omitted and isn't counted. The third line is only there if that happens.
The strands never move to make room. If your holes can take more, give them a higher capacity, though
the layers may then use it too.

The binding and its stitches aren't pieces, aren't in the cutting list, and aren't drawn.

## What's proved, and what's tested
A proof covers every seat, and a test covers only the seats that it tries. No real chair has been caned
from a plan.

The proofs are about the plan that the program works out. Reading your holes and options, printing the
plan with its numbers and counts, and drawing the pictures are only tested. So is the formula for the
distance between two holes, and that the program makes a plan and doesn't crash.

### Proved of the strands
The first four hold because each strand is checked as it's added.
- **Every strand ends in two different listed holes.**
- **No hole takes more ends than its capacity.**
- **Two strands of one layer only meet in a hole where both end,** whether both are pulled straight or
  both are bent by the weave. That's about their centre lines, and not the cane's width.
- **The line between a strand's holes is within the tolerance** of its layer's direction, on the mesh as
  it's printed. The bends into its holes may be steeper. The table that turns slopes into degrees is
  only tested, at every tenth of a degree.
- **Every line of the mesh that was found to need a strand gets one, or is recorded as omitted.** Finding
  those lines is only tested. So is that each strand lies along its own line.
- **A strand is only omitted if no pair of holes that was found in its reach would take it,** and the
  reason is true of the straightest pair. Finding those pairs is only tested. So is that a strand which
  "would cross another" really would, and which holes an omission is "near".
- **The search for a strand that "already joins" two holes finds one if the layer has one,** and never a
  wrong one. Choosing between that message and "would cross another" is only tested.

### Proved of the mesh
- **Its width and depth, as printed, are within 30% of the median gap,** and within 12% if every gap
  between unplugged holes is. Listing those gaps is only tested. So is that the mesh fits the holes, or
  follows facing rails.
- **Listing a plugged hole never changes it,** if three holes are unplugged. The hole can still change
  the strands, since it's part of the rim. One rectangle is tested where it doesn't.

### Proved of the pieces
- **A layer's pieces weave each of its strands once, in order, and nothing else.** Listing a layer's
  strands in order is only tested.
- **Between strands, a piece loops along the rim to a different hole,** past at most one that isn't
  plugged. That it takes the shorter way, and that a piece takes all the strands that it can, are only
  tested.
- **A piece's cut is the sum of its strands, loops, rails and tails,** with each strand rounded up to a
  whole millimetre. Adding up a loop's gaps is only tested.
- **Every piece is cut from exactly one cane, and no cane's cuts exceed its length.** What's left is the
  rest. The order of cutting is only tested.
- **Canes are refused as too short if some strand won't fit alone, and only then.** The least length in
  the message is only tested.

### Proved of the binding
- **Each stitch is in a different listed hole,** and they're in rising order.
- **No hole takes more ends than its capacity,** counting two for a stitch.
- **Hole 1 and every STEP holes after it get a stitch if they have room,** and are otherwise recorded as
  omitted. No other hole is stitched or omitted.
- **The length is the sum of all the rim's gaps,** each rounded up to a whole millimetre.

### Only tested
These are tested on generated seats, which are lopsided, notched, spiky, mirrored or badly drilled.
Positions are judged by separate, plain geometry, to 0.01 mm.
- **The mesh suits the seat.** An evenly drilled rectangle gets a perfect pattern if its spacings are
  within 30% of the median gap. It gets the same strands from any origin, with the exceptions in rule 17
  of NOTES.md. A tapered chair's facing side holes get one strand in each crosswise layer, even if
  they're half a millimetre off. On a rectangle with one odd gap in its facing rails, the mesh follows
  their longer run. A round seat keeps its octagons nearly square.
- **The strands follow the mesh.** The lines that are found are just those that get clear of the wood,
  judged in steps down to a fiftieth of a pitch. The pairs of holes that are tried are just those within
  the reach that NOTES.md gives. Each strand only leaves its own line to bend into its holes.
- **The printed plan is true.** It has every strand and omission, with true angles, reasons and "near"
  holes, and true notes of "ends early", "shares" and "skips".
- **The pieces, the binding and the warnings match those that are worked out separately.** The layers'
  other lines are the same with `--length` or `--binding` as without.
- **The pictures match the plan.** They show just the printed strands, and the diagrams show just the
  printed marks, loops and starts. No piece's number covers a hole or another number. On stepped seats,
  each hole's number is beside it, and covers no other number or hole.

A few fixed cases test the options and exit codes, the refusal of a bad list of holes, and the over and
under in seat.svg. They also test that tapered and round seats are woven in full, and that `--binding`
leaves the pieces, the cutting list and the pictures alone. The scripts in test/ check the built
program's plan and files, up to a seat that's 20 m wide.
