# A worldwide CW contest, in the style of CQ WW.

band 160m  1800  2000
band  80m  3500  4000
band  40m  7000  7300
band  20m 14000 14350
band  15m 21000 21450
band  10m 28000 29700
modes cw

limit 1 per band

points 0 if same region
points 2 if same continent and continent NA
points 1 if same continent
points 3

multiplier region per band
multiplier cq-zone per band
