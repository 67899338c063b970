mark,height_m
BM1,102.3150
BM2,110.0420
