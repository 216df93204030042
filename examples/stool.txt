# A tiny stool, 48 by 36 mm, with a hole every 12 mm. It's listed clockwise from the back left.
0 0
12 0
24 0
36 0
48 0
48 12
48 24
48 36
36 36
24 36
12 36
0 36
0 24
0 12
