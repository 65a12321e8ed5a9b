# X   Y    DIAMETER
100   100  4
130   140  5
84    112  3
140   100  12
