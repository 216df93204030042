14 holes, mesh of 12 by 12 mm, tolerance 8.0°: 20 strands, 10 omitted

Layer 1, first front-to-back: 3 strands, 0 omitted
    6 to   1   0.0°
    7 to  14   0.0°  ends early at 14
    8 to  13   0.0°

Layer 2, first crosswise: 3 strands, 2 omitted
    4 to  10   0.0°
    3 to  11   0.0°
    2 to  12   0.0°
  omitted near 1 to 13: no pair of holes is within reach
  omitted near 1 to 13: no pair of holes is within reach

Layer 3, second front-to-back: 3 strands, 0 omitted
    6 to   1   0.0°
    7 to  14   0.0°  ends early at 14
    8 to  13   0.0°

Layer 4, second crosswise: 3 strands, 2 omitted
    4 to  10   0.0°
    3 to  11   0.0°
    2 to  12   0.0°
  omitted near 1 to 13: no pair of holes is within reach
  omitted near 1 to 13: no pair of holes is within reach

Layer 5, diagonal from the back left: 4 strands, 3 omitted
    5 to  13   0.0°
    6 to  12   0.0°
    7 to  11   0.0°
    8 to  10   0.0°
  omitted near 1 to 14: no pair of holes is within reach
  omitted near 1 to 13: no pair of holes is within reach
  omitted near 3 to 13: no pair of holes is within reach

Layer 6, diagonal from the back right: 4 strands, 3 omitted
    6 to   4   0.0°
    7 to   3   0.0°
    8 to   2   0.0°
    9 to   1   0.0°
  omitted near 10 to 1: no pair of holes is within reach
  omitted near 13 to 1: no pair of holes is within reach
  omitted near 13 to 14: no pair of holes is within reach
