# A contest in which stations in the United States and Canada send their state or province.

band 40m  7000  7300
band 20m 14000 14350
modes cw phone

limit 1 per band

list state CT MA CA
list state ON NL=NF
exchange state if region K VE

points 3 if region K VE
multiplier state per band
