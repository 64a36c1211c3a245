14025.0 cw DL1AA
14018.3 cw DK2BB
14002.1 cw EA8/DL1AA
14060.0 cw KH6XYZ
7021.0 cw G3AA
10110.0 cw JA1AA
