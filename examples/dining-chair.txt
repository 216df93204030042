# A hand-drilled dining chair, wider at the front, with a bowed front rail.
# x and y in millimetres, clockwise from the back left. x runs to the right, y toward the front.

# back rail
44.7 -0.4
57.2 -0.3
69.1 -0.1
82.2 0.3
94.4 -0.3
106.4 -0.2
118.3 -0.4
130.6 0.4
143.5 0.3
155.8 -0.3
167.5 0.1
180.2 0.4
192.7 -0.4
204.7 0.2
216.8 -0.3
229.1 -0.4
241.8 0.4
253.7 -0.2
266.3 0.1
278.6 0.3
290.5 -0.1
302.8 -0.1

# right rail
314.7 -0.2
317.3 12.6
318.5 26.2
320.6 39.2
322.8 52.0
325.3 64.9
326.7 78.0
328.8 91.1
330.5 104.6
332.4 117.4
335.0 130.0
336.1 143.2
338.7 156.6
340.2 169.4
342.1 182.6
343.9 195.8
346.7 209.2
348.5 222.2
349.7 234.6
352.6 248.1
354.0 261.3
356.2 274.2
357.8 286.6

# front rail
359.9 299.6
346.6 302.3
333.3 303.2
319.7 305.1
307.2 307.0
293.4 308.4
280.8 310.2
266.7 311.2
253.2 312.5
240.4 313.5
226.4 314.7
213.2 315.8
199.7 315.8
187.0 315.9
173.8 315.9
159.6 315.7
146.1 315.2
132.9 315.1
120.1 313.8
105.9 312.6
92.8 311.3
79.5 310.6
66.1 308.3
53.5 307.2
40.3 305.4
26.9 303.8
13.6 302.1

# left rail
-0.0 299.6
1.7 287.3
4.3 274.3
5.7 261.0
8.1 248.0
10.1 234.8
11.9 221.9
13.5 209.1
16.1 195.2
18.1 183.1
19.7 169.1
21.9 156.1
23.9 143.6
25.0 130.1
27.5 117.5
29.6 104.8
31.0 90.8
33.7 77.8
35.6 64.8
37.5 52.5
39.5 39.2
41.5 25.8
43.2 12.9
