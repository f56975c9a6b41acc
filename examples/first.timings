0 puff down
120 puff up
1000 puff down
1100 puff up
1200 puff down
1300 puff up
2000 puff down
3000 puff up
