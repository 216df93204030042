17 holes, mesh of 12 by 12 mm, tolerance 8.0°: 19 strands, 11 omitted

Layer 1, first front-to-back: 2 strands, 4 omitted
   17 to  14   0.0°  ends early at 17
    6 to   9   0.0°  ends early at 6
  skips 1-5, 10-13
  omitted near 1 to 13: the straightest pair of holes is 9.5° off
  omitted near 2 to 12: the straightest pair of holes is 9.5° off
  omitted near 3 to 11: the straightest pair of holes is 9.5° off
  omitted near 4 to 10: the straightest pair of holes is 9.5° off
  piece 1, 2064 mm: 17 to 14
  piece 2, 2064 mm: 6 to 9

Layer 2, first crosswise: 2 strands, 0 omitted
   17 to   6   0.0°
   16 to   7   0.0°
  piece 3, 2226 mm: 17 to 6, 7 to 16

Layer 3, second front-to-back: 2 strands, 4 omitted
   17 to  14   0.0°  ends early at 17
    6 to   9   0.0°  ends early at 6
  skips 1-5, 10-13
  omitted near 1 to 13: the straightest pair of holes is 9.5° off
  omitted near 2 to 12: the straightest pair of holes is 9.5° off
  omitted near 3 to 11: the straightest pair of holes is 9.5° off
  omitted near 4 to 10: the straightest pair of holes is 9.5° off
  piece 4, 2064 mm: 17 to 14
  piece 5, 2064 mm: 6 to 9

Layer 4, second crosswise: 2 strands, 0 omitted
   17 to   6   0.0°
   16 to   7   0.0°
  piece 6, 2226 mm: 17 to 6, 7 to 16

Layer 5, diagonal from the back left: 5 strands, 2 omitted
   17 to  12   0.0°
    1 to  10   4.4°
    2 to   9   4.4°
    3 to   8   4.4°
    4 to   7   0.0°
  skips 11
  omitted near 16 to 13: the straightest pair of holes is 11.4° off
  omitted near 17 to 11: another strand already joins 17 and 12
  piece 7, 2496 mm: 17 to 12, 10 to 1, 2 to 9, 8 to 3, 4 to 7

Layer 6, diagonal from the back right: 6 strands, 1 omitted
    2 to  16   0.0°
    3 to  15   4.4°
    4 to  14   4.4°
    5 to  13   4.4°  shares 5
    5 to  12   5.2°  shares 5
    6 to  11   0.0°
  omitted near 7 to 9: the straightest pair of holes is 11.4° off
  piece 8, 2585 mm: 16 to 2, 3 to 15, 14 to 4, 5 to 13, 12 to 5, 6 to 11

Cutting list: 8 pieces, 17789 mm, from 2 canes of 12000 mm
  cane 1, 403 mm left: 8, 7, 3, 6, 1
  cane 2, 5808 mm left: 2, 4, 5
