14025.0 cw DL1AA
14031.2 cw G3AA
14025.0 cw DL1AA
7012.5 cw DL1AA
14044.0 cw VE3AA
