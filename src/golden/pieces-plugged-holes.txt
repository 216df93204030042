18 holes, mesh of 12 by 12 mm, tolerance 8.0°: 14 strands, 14 omitted

Layer 1, first front-to-back: 3 strands, 3 omitted
    2 to  16   0.0°
    6 to  12   0.0°
    7 to  11   0.0°
  skips 3-5, 13-15
  omitted near 3 to 15: hole 3 is full
  omitted near 4 to 14: hole 4 is full
  omitted near 5 to 13: hole 5 is full
  piece 1, 452 mm: 2 to 16, 12 to 6, 7 to 11

Layer 2, first crosswise: 1 strand, 0 omitted
   18 to   9   0.0°
  piece 2, 324 mm: 18 to 9

Layer 3, second front-to-back: 3 strands, 3 omitted
    2 to  16   0.0°
    6 to  12   0.0°
    7 to  11   0.0°
  skips 3-5, 13-15
  omitted near 3 to 15: hole 3 is full
  omitted near 4 to 14: hole 4 is full
  omitted near 5 to 13: hole 5 is full
  piece 3, 452 mm: 2 to 16, 12 to 6, 7 to 11

Layer 4, second crosswise: 1 strand, 0 omitted
   18 to   9   0.0°
  piece 4, 324 mm: 18 to 9

Layer 5, diagonal from the back left: 3 strands, 4 omitted
   18 to  16   0.0°
    6 to  10   0.0°
    7 to   9   0.0°
  skips 1-5, 11-15
  omitted near 1 to 14: hole 15 is full
  omitted near 2 to 13: hole 14 is full
  omitted near 3 to 12: hole 3 is full
  omitted near 4 to 11: hole 4 is full
  piece 5, 257 mm: 18 to 16
  piece 6, 343 mm: 6 to 10, 9 to 7

Layer 6, diagonal from the back right: 3 strands, 4 omitted
    2 to  18   0.0°
    8 to  12   0.0°
    9 to  11   0.0°
  skips 3-7, 13-17
  omitted near 3 to 16: hole 3 is full
  omitted near 4 to 15: hole 4 is full
  omitted near 5 to 14: hole 5 is full
  omitted near 6 to 13: hole 13 is full
  piece 7, 257 mm: 2 to 18
  piece 8, 343 mm: 8 to 12, 11 to 9

Cutting list: 8 pieces, 2752 mm, from 2 canes of 2000 mm
  cane 1, 86 mm left: 1, 3, 6, 8, 2
  cane 2, 1162 mm left: 4, 5, 7
