mark
BM1
BM2
Church
Mill
Bridge
Quarry
Tower
Well
