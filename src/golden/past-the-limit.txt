16 holes, mesh of 10 by 9.95 mm, tolerance 8.0°: 22 strands, 6 omitted

Layer 1, first front-to-back: 4 strands, 0 omitted
    2 to  13   0.0°
    3 to  12   0.0°
    4 to  11   0.0°
    5 to  10   0.0°

Layer 2, first crosswise: 2 strands, 1 omitted
   16 to   7   0.0°
   15 to   8   0.0°
  omitted near 15 to 7: another strand already joins 15 and 8

Layer 3, second front-to-back: 4 strands, 0 omitted
    2 to  13   0.0°
    3 to  12   0.0°
    4 to  11   0.0°
    5 to  10   0.0°

Layer 4, second crosswise: 2 strands, 1 omitted
   16 to   7   0.0°
   15 to   8   0.0°
  omitted near 15 to 7: another strand already joins 15 and 8

Layer 5, diagonal from the back left: 5 strands, 2 omitted
   16 to  11   1.9°
    1 to  10   1.6°  shares 1
    1 to   9   4.9°  shares 1, 9
    2 to   9   1.6°  shares 9
    3 to   8   1.9°
  omitted near 15 to 12: the straightest pair of holes is 9.7° off
  omitted near 4 to 7: the straightest pair of holes is 9.7° off

Layer 6, diagonal from the back right: 5 strands, 2 omitted
    4 to  15   1.9°
    5 to  14   1.6°  shares 14
    6 to  14   4.9°  shares 6, 14
    6 to  13   1.6°  shares 6
    7 to  12   1.9°
  omitted near 3 to 16: the straightest pair of holes is 9.7° off
  omitted near 8 to 11: the straightest pair of holes is 9.7° off
