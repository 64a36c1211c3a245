14025.0 cw K1AA XX
14025.0 cw K1AA MA
14031.2 cw K1AA/P CT
14044.0 cw VO1AA nf
7012.5 cw K1AA
14018.3 cw G3AA
