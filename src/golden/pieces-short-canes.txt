14 holes, mesh of 12 by 12 mm, tolerance 8.0°: 20 strands, 0 omitted

Layer 1, first front-to-back: 3 strands, 0 omitted
    2 to  11   0.0°
    3 to  10   0.0°
    4 to   9   0.0°
  piece 1, 84 mm: 2 to 11, 10 to 3
  piece 2, 36 mm: 4 to 9

Layer 2, first crosswise: 2 strands, 0 omitted
   14 to   6   0.0°
   13 to   7   0.0°
  piece 3, 48 mm: 14 to 6
  piece 4, 48 mm: 13 to 7

Layer 3, second front-to-back: 3 strands, 0 omitted
    2 to  11   0.0°
    3 to  10   0.0°
    4 to   9   0.0°
  piece 5, 84 mm: 2 to 11, 10 to 3
  piece 6, 36 mm: 4 to 9

Layer 4, second crosswise: 2 strands, 0 omitted
   14 to   6   0.0°
   13 to   7   0.0°
  piece 7, 48 mm: 14 to 6
  piece 8, 48 mm: 13 to 7

Layer 5, diagonal from the back left: 5 strands, 0 omitted
   13 to  11   0.0°
   14 to  10   0.0°
    1 to   9   0.0°
    2 to   8   0.0°
    3 to   7   0.0°
  piece 9, 63 mm: 13 to 11, 10 to 14
  piece 10, 51 mm: 1 to 9
  piece 11, 51 mm: 2 to 8
  piece 12, 34 mm: 3 to 7

Layer 6, diagonal from the back right: 5 strands, 0 omitted
    2 to  14   0.0°
    3 to  13   0.0°
    4 to  12   0.0°
    5 to  11   0.0°
    6 to  10   0.0°
  piece 13, 63 mm: 2 to 14, 13 to 3
  piece 14, 51 mm: 4 to 12
  piece 15, 51 mm: 5 to 11
  piece 16, 34 mm: 6 to 10

Cutting list: 16 pieces, 830 mm, from 12 canes of 84 mm
  cane 1, 0 mm left: 1
  cane 2, 0 mm left: 5
  cane 3, 21 mm left: 9
  cane 4, 21 mm left: 13
  cane 5, 33 mm left: 10
  cane 6, 33 mm left: 11
  cane 7, 33 mm left: 14
  cane 8, 33 mm left: 15
  cane 9, 0 mm left: 3, 2
  cane 10, 0 mm left: 4, 6
  cane 11, 2 mm left: 7, 12
  cane 12, 2 mm left: 8, 16
