# Milliseconds, a switch, and down or up.
0 puff down
120 puff up
1000 sip down
1600 sip up
2000 left down
2200 puff down
2300 puff up
2420 puff down
2510 puff up
2800 left up
3500 right down
3530 puff down
4100 puff up
4120 right up
5000 puff down
5700 puff up
