# He turns in the middle of a long sip, and of a double puff.
0 sip down
200 left down
500 sip up
600 left up
1000 puff down
1100 puff up
1150 right down
1250 puff down
1350 puff up
1500 right up

# He opens the menu while he's turning, and leaves it in the middle of a puff.
2000 puff down
2600 right down
3100 puff up
3200 right up
4000 left down
4600 puff down
4750 puff up
4800 left up
