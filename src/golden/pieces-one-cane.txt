14 holes, mesh of 12 by 12 mm, tolerance 8.0°: 20 strands, 0 omitted

Layer 1, first front-to-back: 3 strands, 0 omitted
    2 to  11   0.0°
    3 to  10   0.0°
    4 to   9   0.0°
  piece 1, 452 mm: 2 to 11, 10 to 3, 4 to 9

Layer 2, first crosswise: 2 strands, 0 omitted
   14 to   6   0.0°
   13 to   7   0.0°
  piece 2, 388 mm: 14 to 6, 7 to 13

Layer 3, second front-to-back: 3 strands, 0 omitted
    2 to  11   0.0°
    3 to  10   0.0°
    4 to   9   0.0°
  piece 3, 452 mm: 2 to 11, 10 to 3, 4 to 9

Layer 4, second crosswise: 2 strands, 0 omitted
   14 to   6   0.0°
   13 to   7   0.0°
  piece 4, 388 mm: 14 to 6, 7 to 13

Layer 5, diagonal from the back left: 5 strands, 0 omitted
   13 to  11   0.0°
   14 to  10   0.0°
    1 to   9   0.0°
    2 to   8   0.0°
    3 to   7   0.0°
  piece 5, 635 mm: 13 to 11, 10 to 14, 1 to 9, 8 to 2, 3 to 7

Layer 6, diagonal from the back right: 5 strands, 0 omitted
    2 to  14   0.0°
    3 to  13   0.0°
    4 to  12   0.0°
    5 to  11   0.0°
    6 to  10   0.0°
  piece 6, 635 mm: 2 to 14, 13 to 3, 4 to 12, 11 to 5, 6 to 10

Cutting list: 6 pieces, 2950 mm, from 1 cane of 3000 mm
  cane 1, 50 mm left: 5, 6, 1, 3, 2, 4
