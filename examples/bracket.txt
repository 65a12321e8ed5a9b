# X   Y   DIAMETER
0     0   4
50    0   5
0     20  3
25    11  3.5
