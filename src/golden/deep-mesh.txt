18 holes, mesh of 12 by 15 mm, tolerance 8.0°: 28 strands, 0 omitted

Layer 1, first front-to-back: 4 strands, 0 omitted
    2 to  14   0.0°
    3 to  13   0.0°
    4 to  12   0.0°
    5 to  11   0.0°

Layer 2, first crosswise: 3 strands, 0 omitted
   18 to   7   0.0°
   17 to   8   0.0°
   16 to   9   0.0°

Layer 3, second front-to-back: 4 strands, 0 omitted
    2 to  14   0.0°
    3 to  13   0.0°
    4 to  12   0.0°
    5 to  11   0.0°

Layer 4, second crosswise: 3 strands, 0 omitted
   18 to   7   0.0°
   17 to   8   0.0°
   16 to   9   0.0°

Layer 5, diagonal from the back left: 7 strands, 0 omitted
   16 to  14   0.0°
   17 to  13   0.0°
   18 to  12   0.0°
    2 to  10   0.0°
    3 to   9   0.0°
    4 to   8   0.0°
    5 to   7   0.0°
  skips 1, 11

Layer 6, diagonal from the back right: 7 strands, 0 omitted
    2 to  18   0.0°
    3 to  17   0.0°
    4 to  16   0.0°
    5 to  15   0.0°
    7 to  13   0.0°
    8 to  12   0.0°
    9 to  11   0.0°
  skips 6, 14
