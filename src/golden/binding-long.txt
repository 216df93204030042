10 holes, mesh of 100.2 by 100.2 mm, tolerance 8.0°: 12 strands, 0 omitted

Layer 1, first front-to-back: 2 strands, 0 omitted
    2 to   8   0.0°
    3 to   7   0.0°

Layer 2, first crosswise: 1 strand, 0 omitted
   10 to   5   0.0°

Layer 3, second front-to-back: 2 strands, 0 omitted
    2 to   8   0.0°
    3 to   7   0.0°

Layer 4, second crosswise: 1 strand, 0 omitted
   10 to   5   0.0°

Layer 5, diagonal from the back left: 3 strands, 0 omitted
   10 to   8   0.0°
    1 to   7   0.0°
    2 to   6   0.0°

Layer 6, diagonal from the back right: 3 strands, 0 omitted
    2 to  10   0.0°
    3 to   9   0.0°
    4 to   8   0.0°

Binding: 1010 mm, 4 stitches
  stitch at 1, 4, 7, 10
