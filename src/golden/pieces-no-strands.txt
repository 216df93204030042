14 holes, mesh of 12 by 12 mm, tolerance 8.0°: 0 strands, 20 omitted

Layer 1, first front-to-back: 0 strands, 3 omitted
  omitted near 2 to 11: hole 2 is full
  omitted near 3 to 10: hole 3 is full
  omitted near 4 to 9: hole 4 is full

Layer 2, first crosswise: 0 strands, 2 omitted
  omitted near 14 to 6: hole 14 is full
  omitted near 13 to 7: hole 13 is full

Layer 3, second front-to-back: 0 strands, 3 omitted
  omitted near 2 to 11: hole 2 is full
  omitted near 3 to 10: hole 3 is full
  omitted near 4 to 9: hole 4 is full

Layer 4, second crosswise: 0 strands, 2 omitted
  omitted near 14 to 6: hole 14 is full
  omitted near 13 to 7: hole 13 is full

Layer 5, diagonal from the back left: 0 strands, 5 omitted
  omitted near 13 to 10: hole 13 is full
  omitted near 1 to 9: hole 14 is full
  omitted near 1 to 8: hole 1 is full
  omitted near 2 to 7: hole 2 is full
  omitted near 3 to 6: hole 3 is full

Layer 6, diagonal from the back right: 0 strands, 5 omitted
  omitted near 2 to 13: hole 3 is full
  omitted near 3 to 12: hole 3 is full
  omitted near 4 to 11: hole 4 is full
  omitted near 5 to 10: hole 5 is full
  omitted near 6 to 9: hole 7 is full

Cutting list: 0 pieces, 0 mm, from 0 canes of 1 mm
