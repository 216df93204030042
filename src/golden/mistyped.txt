14 holes, mesh of 12 by 12 mm, tolerance 8.0°: 20 strands, 10 omitted

Layer 1, first front-to-back: 3 strands, 0 omitted
    2 to  11   0.0°
    3 to  10   0.0°  ends early at 10
    4 to   9   0.0°

Layer 2, first crosswise: 3 strands, 2 omitted
   14 to   6   0.0°
   13 to   7   0.0°
   12 to   8   0.0°
  omitted near 11 to 9: no pair of holes is within reach
  omitted near 11 to 9: no pair of holes is within reach

Layer 3, second front-to-back: 3 strands, 0 omitted
    2 to  11   0.0°
    3 to  10   0.0°  ends early at 10
    4 to   9   0.0°

Layer 4, second crosswise: 3 strands, 2 omitted
   14 to   6   0.0°
   13 to   7   0.0°
   12 to   8   0.0°
  omitted near 11 to 9: no pair of holes is within reach
  omitted near 11 to 9: no pair of holes is within reach

Layer 5, diagonal from the back left: 4 strands, 3 omitted
    1 to   9   0.0°
    2 to   8   0.0°
    3 to   7   0.0°
    4 to   6   0.0°
  omitted near 11 to 10: no pair of holes is within reach
  omitted near 11 to 9: no pair of holes is within reach
  omitted near 13 to 9: no pair of holes is within reach

Layer 6, diagonal from the back right: 4 strands, 3 omitted
    2 to  14   0.0°
    3 to  13   0.0°
    4 to  12   0.0°
    5 to  11   0.0°
  omitted near 6 to 11: no pair of holes is within reach
  omitted near 9 to 11: no pair of holes is within reach
  omitted near 9 to 10: no pair of holes is within reach
