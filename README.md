# Cane Seat Patterns

Plans the six layers of an octagonal cane pattern for a chair whose holes don't pair up neatly. It
fits an even mesh to the holes, and then picks two holes for each strand, ending strands early and
sharing or skipping holes where that keeps them parallel.

    stet build
    tmp/main examples/dining-chair.txt --out tmp/chair

That prints which holes to join in each layer. With `--out`, it also saves seat.svg, a picture of the
woven seat, and the diagrams layer-1.svg to layer-6.svg. They print at the seat's real size.

## The holes
List them in order around the frame, either way round, with a line of `x y` for each, in millimetres.
x runs to the right as you face the chair, and y toward the front, so measure square to the chair's
centre line. A third number gives one hole its own capacity, such as 0 if it's plugged. `#` starts a
comment, and `-` as the file's name reads standard input. The plan numbers the holes from 1.

| Option | Default | |
|-|-|-|
| `-t`, `--tolerance DEGREES` | 8 | How far the line between a strand's holes may be off its layer's direction |
| `-c`, `--capacity ENDS` | 6 | How many strand ends fit in a hole, over all six layers |
| `-o`, `--out FOLDER` | | Where to save the pictures |

## The plan
    tmp/main examples/dining-chair.txt --tolerance 3

Each strand has its holes and its angle. Here are some of the lines:

    Layer 1, first front-to-back: 26 strands, 0 omitted
       80 to  72   0.1°  ends early at 80
    Layer 5, diagonal from the back left: 43 strands, 2 omitted
       80 to  64   0.1°  shares 80
      skips 6, 32, 39, 67
      omitted near 74 to 71: the straightest pair of holes is 6.8° off

The exit code is 0 for a plan, even one with omissions, 1 for a mistake in the holes, and 2 for a
bad option or a file that can't be read or written.

## What's proved, and what's tested
These are proved of every plan that's made. The planner proposes strands, and each is checked against
the first four as it's added.
- Every strand ends in two different listed holes.
- No hole takes more ends than its capacity.
- Strands of one layer never cross, whether pulled straight or bent as in seat.svg. That's about
  their centre lines. The test for crossing is itself proved to miss no touch but that of two ends.
- No strand's measured angle is over the tolerance. Measuring it is only tested.
- Every line of the mesh that was found to need a strand gets one, or is recorded as omitted.
  Finding those lines is only tested.

The rest is only tested: reading the holes, fitting the mesh, that a strand is only omitted when no
holes in reach will take it, that ordinary seats are woven in full, and that the printed plan and the
pictures show the planned strands. No real chair has been caned from a plan.
