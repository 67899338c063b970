Condition: epoch >= 2019 and instrument != 'DL-2'
Sections: 7 used, 2 excluded, 1 undecided

Adjusted heights
  mark    height (m)
  BM1      102.31500  held
  BM2      110.04200  held
  Church   105.52568
  Mill     104.44001

Cut-off groups
  group  mark
      1  Bridge
      1  Quarry
      1  Tower
      2  Well

Residuals of the used sections
  section  from    to      observed (m)  length (km)  residual (mm)
  s1       BM1     Church        3.2114        1.200          -0.72
  s2       Church  Mill         -1.0852        0.800          -0.47
  s3       BM1     Mill          2.1249        1.500           0.11
  s4       Mill    BM2           5.6031        2.100          -1.11
  s6       Bridge  Quarry        7.9015        1.100           0.30  cut off
  s7       Quarry  Bridge       -7.9021        1.100           0.30  cut off
  s8       Quarry  Tower        12.3307        0.600           0.00  cut off

Loop misclosures
  loop  misclosure (0.1 mm)  length (km)  route
     1                   13        3.500  Mill [-s3] BM1 [+s1] Church [+s2] Mill
     2                   -6        2.200  Quarry [+s7] Bridge [+s6] Quarry

Undecided sections
  section  from    to    epoch  instrument  observer
  s10      Church  Well  2020   (blank)     Ortiz
