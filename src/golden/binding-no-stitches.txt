8 holes, mesh of 12 by 12 mm, tolerance 8.0°: 8 strands, 0 omitted

Layer 1, first front-to-back: 1 strand, 0 omitted
    2 to   6   0.0°

Layer 2, first crosswise: 1 strand, 0 omitted
    8 to   4   0.0°

Layer 3, second front-to-back: 1 strand, 0 omitted
    2 to   6   0.0°

Layer 4, second crosswise: 1 strand, 0 omitted
    8 to   4   0.0°

Layer 5, diagonal from the back left: 2 strands, 0 omitted
    8 to   6   0.0°
    1 to   5   0.0°

Layer 6, diagonal from the back right: 2 strands, 0 omitted
    2 to   8   0.0°
    3 to   7   0.0°

Binding: 96 mm, 0 stitches
  omitted at 1: no room for two more ends
