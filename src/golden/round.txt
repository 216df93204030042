22 holes, mesh of 11.34 by 11.3 mm, tolerance 8.0°: 44 strands, 0 omitted

Layer 1, first front-to-back: 7 strands, 0 omitted
   20 to  15   3.4°
   21 to  14   3.3°
   22 to  13   3.3°
    1 to  12   3.3°
    2 to  11   3.3°
    3 to  10   3.3°
    4 to   9   3.4°

Layer 2, first crosswise: 6 strands, 0 omitted
   20 to   4   3.3°
   19 to   5   3.3°
   18 to   6   3.3°
   17 to   7   3.3°
   16 to   8   3.3°
   15 to   9   3.3°

Layer 3, second front-to-back: 7 strands, 0 omitted
   20 to  15   3.4°
   21 to  14   3.3°
   22 to  13   3.3°
    1 to  12   3.3°
    2 to  11   3.3°
    3 to  10   3.3°
    4 to   9   3.4°

Layer 4, second crosswise: 6 strands, 0 omitted
   20 to   4   3.3°
   19 to   5   3.3°
   18 to   6   3.3°
   17 to   7   3.3°
   16 to   8   3.3°
   15 to   9   3.3°

Layer 5, diagonal from the back left: 9 strands, 0 omitted
   17 to  12   0.8°
   18 to  11   0.8°  shares 11
   19 to  11   7.5°  shares 19, 11
   19 to  10   0.8°  shares 19
   20 to   9   0.7°
   21 to   8   0.8°  shares 8
   22 to   8   7.5°  shares 22, 8
   22 to   7   0.8°  shares 22
    1 to   6   0.8°

Layer 6, diagonal from the back right: 9 strands, 0 omitted
   22 to  18   1.0°
    1 to  17   0.9°
    2 to  16   0.9°
    3 to  15   1.0°  shares 15
    4 to  15   7.3°  shares 4, 15
    4 to  14   1.0°  shares 4
    5 to  13   0.9°
    6 to  12   0.9°
    7 to  11   1.0°
