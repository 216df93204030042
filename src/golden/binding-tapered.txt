14 holes, mesh of 12.66 by 11.67 mm, tolerance 8.0°: 22 strands, 0 omitted

Layer 1, first front-to-back: 3 strands, 0 omitted
    1 to  10   2.5°
    2 to   9   0.0°
    3 to   8   2.5°

Layer 2, first crosswise: 3 strands, 0 omitted
   14 to   4   0.0°
   13 to   5   0.0°
   12 to   6   0.0°

Layer 3, second front-to-back: 3 strands, 0 omitted
    1 to  10   2.5°
    2 to   9   0.0°
    3 to   8   2.5°

Layer 4, second crosswise: 3 strands, 0 omitted
   14 to   4   0.0°
   13 to   5   0.0°
   12 to   6   0.0°

Layer 5, diagonal from the back left: 5 strands, 0 omitted
   13 to   9   6.4°  shares 13
   13 to   8   7.0°  shares 13
   14 to   7   2.2°
    1 to   6   1.6°  shares 1
    1 to   5   7.5°  shares 1

Layer 6, diagonal from the back right: 5 strands, 0 omitted
    2 to  13   7.6°
    3 to  12   1.6°
    4 to  11   2.2°
    5 to  10   7.0°  shares 5
    5 to   9   7.8°  shares 5

Binding: 180 mm, 4 stitches
  stitch at 1, 5, 9, 13
