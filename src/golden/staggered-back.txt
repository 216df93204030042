18 holes, mesh of 12 by 12.01 mm, tolerance 3.0°: 22 strands, 8 omitted

Layer 1, first front-to-back: 5 strands, 0 omitted
    2 to  15   0.0°
    3 to  14   0.0°
    4 to  13   0.0°
    5 to  12   0.0°
    6 to  11   0.0°

Layer 2, first crosswise: 2 strands, 1 omitted
    2 to   5   1.6°  ends early at 2, 5
   17 to   9   0.0°
  skips 1, 6-8, 18
  omitted near 4 to 8: it would cross another strand

Layer 3, second front-to-back: 5 strands, 0 omitted
    2 to  15   0.0°
    3 to  14   0.0°
    4 to  13   0.0°
    5 to  12   0.0°
    6 to  11   0.0°

Layer 4, second crosswise: 2 strands, 1 omitted
    2 to   5   1.6°  ends early at 2, 5
   17 to   9   0.0°
  skips 1, 6-8, 18
  omitted near 4 to 8: it would cross another strand

Layer 5, diagonal from the back left: 4 strands, 3 omitted
   17 to  15   0.1°
   18 to  14   0.1°
    2 to  13   2.3°
    4 to  11   2.6°
  skips 1, 3, 12
  omitted near 4 to 10: another strand already joins 4 and 11
  omitted near 5 to 9: the straightest pair of holes is 3.4° off
  omitted near 6 to 8: the straightest pair of holes is 4.4° off

Layer 6, diagonal from the back right: 4 strands, 3 omitted
    4 to  15   2.6°
    6 to  13   2.3°
    8 to  12   0.1°
    9 to  11   0.1°
  skips 5, 7, 14
  omitted near 2 to 18: the straightest pair of holes is 4.4° off
  omitted near 3 to 16: the straightest pair of holes is 3.4° off
  omitted near 4 to 15: another strand already joins 4 and 15
