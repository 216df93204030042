16 holes, mesh of 12 by 12 mm, tolerance 8.0°: 22 strands, 2 omitted

Layer 1, first front-to-back: 5 strands, 0 omitted
    2 to  14   0.0°
    3 to  13   0.0°
    4 to  12   0.0°
    5 to  11   0.0°
    6 to  10   0.0°

Layer 2, first crosswise: 1 strand, 0 omitted
   16 to   8   0.0°

Layer 3, second front-to-back: 5 strands, 0 omitted
    2 to  14   0.0°
    3 to  13   0.0°
    4 to  12   0.0°
    5 to  11   0.0°
    6 to  10   0.0°

Layer 4, second crosswise: 1 strand, 0 omitted
   16 to   8   0.0°

Layer 5, diagonal from the back left: 5 strands, 1 omitted
   16 to  14   0.0°
    1 to  13   0.0°
    2 to  12   3.9°
    3 to  11   6.7°
    5 to   9   6.7°
  skips 4, 10
  omitted near 6 to 8: another strand already joins 5 and 9

Layer 6, diagonal from the back right: 5 strands, 1 omitted
    3 to  15   6.7°
    5 to  13   6.7°
    6 to  12   3.9°
    7 to  11   0.0°
    8 to  10   0.0°
  skips 4, 14
  omitted near 2 to 15: another strand already joins 3 and 15
