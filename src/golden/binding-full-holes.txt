14 holes, mesh of 12 by 12 mm, tolerance 8.0°: 20 strands, 0 omitted

Layer 1, first front-to-back: 3 strands, 0 omitted
    2 to  11   0.0°
    3 to  10   0.0°
    4 to   9   0.0°

Layer 2, first crosswise: 2 strands, 0 omitted
   14 to   6   0.0°
   13 to   7   0.0°

Layer 3, second front-to-back: 3 strands, 0 omitted
    2 to  11   0.0°
    3 to  10   0.0°
    4 to   9   0.0°

Layer 4, second crosswise: 2 strands, 0 omitted
   14 to   6   0.0°
   13 to   7   0.0°

Layer 5, diagonal from the back left: 5 strands, 0 omitted
   13 to  11   0.0°
   14 to  10   0.0°
    1 to   9   0.0°
    2 to   8   0.0°
    3 to   7   0.0°

Layer 6, diagonal from the back right: 5 strands, 0 omitted
    2 to  14   0.0°
    3 to  13   0.0°
    4 to  12   0.0°
    5 to  11   0.0°
    6 to  10   0.0°

Binding: 168 mm, 4 stitches
  stitch at 1, 5, 7, 9
  omitted at 3, 11, 13: no room for two more ends
