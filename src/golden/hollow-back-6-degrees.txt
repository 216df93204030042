16 holes, mesh of 12 by 12 mm, tolerance 6.0°: 18 strands, 6 omitted

Layer 1, first front-to-back: 5 strands, 0 omitted
    2 to  14   0.0°
    3 to  13   0.0°
    4 to  12   0.0°
    5 to  11   0.0°
    6 to  10   0.0°

Layer 2, first crosswise: 1 strand, 0 omitted
   16 to   8   0.0°

Layer 3, second front-to-back: 5 strands, 0 omitted
    2 to  14   0.0°
    3 to  13   0.0°
    4 to  12   0.0°
    5 to  11   0.0°
    6 to  10   0.0°

Layer 4, second crosswise: 1 strand, 0 omitted
   16 to   8   0.0°

Layer 5, diagonal from the back left: 3 strands, 3 omitted
   16 to  14   0.0°
    1 to  13   0.0°
    2 to  12   3.9°
  omitted near 4 to 10: the straightest pair of holes is 6.7° off
  omitted near 5 to 9: the straightest pair of holes is 6.7° off
  omitted near 6 to 8: the straightest pair of holes is 6.7° off

Layer 6, diagonal from the back right: 3 strands, 3 omitted
    6 to  12   3.9°
    7 to  11   0.0°
    8 to  10   0.0°
  omitted near 2 to 15: the straightest pair of holes is 6.7° off
  omitted near 3 to 14: the straightest pair of holes is 6.7° off
  omitted near 4 to 13: the straightest pair of holes is 6.7° off
