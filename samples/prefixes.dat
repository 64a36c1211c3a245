# A few regions in the cty.dat format, for the demo and the tests. Use a full file in a contest.
Canada:                   05:  09:  NA:   44.35:    78.75:     5.0:  VE:
    VA,VE,VO,VY,VA3(4)[4],VE3(4)[4],VA7(3)[2],VE7(3)[2],VO2(2);
United States:            05:  08:  NA:   37.60:    91.87:     5.0:  K:
    AA,AB,AC,AD,K,N,W,K0(4)[7],N0(4)[7],W0(4)[7],
    K6(3)[6],N6(3)[6],W6(3)[6],=KH6XYZ(3)[6];
Hawaii:                   31:  61:  OC:   21.12:   157.48:    10.0:  KH6:
    AH6,KH6,KH7,NH6,WH6,=K1XYZ;
Brazil:                   11:  15:  SA:  -10.00:    53.00:     3.0:  PY:
    PP,PT,PU,PY,ZV,ZW;
England:                  14:  27:  EU:   52.77:     1.47:     0.0:  G:
    2E,G,M;
Shetland Islands:         14:  27:  EU:   60.50:     1.50:     0.0:  *GM/s:
    =GM0XYZ;
Scotland:                 14:  27:  EU:   56.82:     4.18:     0.0:  GM:
    2M,GM,MM,=GM0XYZ;
Germany:                  14:  28:  EU:   51.00:   -10.00:    -1.0:  DL:
    DA,DB,DF,DJ,DK,DL,DM;
Italy:                    15:  28:  EU:   42.82:   -12.58:    -1.0:  I:
    I;
Sicily:                   15:  28:  EU:   37.50:   -14.00:    -1.0:  *IT9:
    IB9,IT9,IW9;
Spain:                    14:  37:  EU:   40.32:     3.43:    -1.0:  EA:
    EA,EB,EC,ED;
Canary Islands:           33:  36:  AF:   28.32:    15.85:     0.0:  EA8:
    EA8,EB8,EC8,ED8;
Japan:                    25:  45:  AS:   36.40:  -138.38:    -9.0:  JA:
    7K,JA,JE,JH,JR;
Australia:                30:  59:  OC:  -23.70:  -132.33:   -10.0:  VK:
    VK,VK6(29)[58]<-31.95/-115.86>~-8.0~;
