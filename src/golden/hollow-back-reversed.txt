16 holes, mesh of 12 by 12 mm, tolerance 8.0°: 22 strands, 2 omitted

Layer 1, first front-to-back: 5 strands, 0 omitted
   15 to   3   0.0°
   14 to   4   0.0°
   13 to   5   0.0°
   12 to   6   0.0°
   11 to   7   0.0°

Layer 2, first crosswise: 1 strand, 0 omitted
    1 to   9   0.0°

Layer 3, second front-to-back: 5 strands, 0 omitted
   15 to   3   0.0°
   14 to   4   0.0°
   13 to   5   0.0°
   12 to   6   0.0°
   11 to   7   0.0°

Layer 4, second crosswise: 1 strand, 0 omitted
    1 to   9   0.0°

Layer 5, diagonal from the back left: 5 strands, 1 omitted
    1 to   3   0.0°
   16 to   4   0.0°
   15 to   5   3.9°
   14 to   6   6.7°
   12 to   8   6.7°
  skips 7, 13
  omitted near 11 to 8: another strand already joins 12 and 8

Layer 6, diagonal from the back right: 5 strands, 1 omitted
   14 to   2   6.7°
   12 to   4   6.7°
   11 to   5   3.9°
   10 to   6   0.0°
    9 to   7   0.0°
  skips 3, 13
  omitted near 15 to 1: another strand already joins 14 and 2
