// Worked cases for a tolerance.
import server/scenarios
import ./adjustment_cases { every_table }
import ./runs { Case, Files, sections_header }

// A sound survey with a cut-off group.
const two_benchmarks = Case {
  files: Files {
    marks: "mark\nBM1\nBM2\nChurch\nMill\nBridge\nQuarry\nTower\nWell\n",
    benchmarks: "mark,height_m\nBM1,102.3150\nBM2,110.0420\n",
    sections: sections_header + """
      s1,BM1,Church,3.2114,1.2,2019,DL-3,Kim
      s2,Church,Mill,-1.0852,0.8,2019,DL-3,Kim
      s3,BM1,Mill,2.1249,1.5,2021,NA-2,Lee
      s4,Mill,BM2,5.6031,2.1,2021,NA-2,
      s5,Mill,Bridge,-4.4402,0.9,2020,DL-2,Lee
      s6,Bridge,Quarry,7.9015,1.1,2022,DL-3,Kim
      s7,Quarry,Bridge,-7.9021,1.1,2022,DL-3,Lee
      s8,Quarry,Tower,12.3307,0.6,2022,DL-3,Kim
      s9,BM2,Tower,10.1905,2.4,2016,DL-3,Ortiz
      s10,Church,Well,-0.7730,0.3,2020,,Ortiz

      """,
    condition: "epoch >= 2019 and instrument != 'DL-2'\n",
  },
  options: "--tolerance 4",
  report: """
    Condition: epoch >= 2019 and instrument != 'DL-2'
    Sections: 7 used, 2 excluded, 1 undecided
    Tolerance: 4.00 mm per root km
    Over tolerance: loops 0, sections 0
    Unchecked: sections 1, heights 0
    Error of 1 km: 0.81 mm (redundancy 2)

    Sections over tolerance: none

    Adjusted heights
      mark    height (m)  error (mm)
      BM1      102.31500        0.00  held
      BM2      110.04200        0.00  held
      Church   105.52568        0.67
      Mill     104.44001        0.63

    Cut-off groups
      group  mark
          1  Bridge
          1  Quarry
          1  Tower
          2  Well

    Residuals of the used sections
      section  from    to      observed (m)  length (km)  residual (mm)  misclosure (0.1 mm)  allowed (0.1 mm)  check
      s1       BM1     Church        3.2114        1.200          -0.72                   17                68  ok
      s2       Church  Mill         -1.0852        0.800          -0.47                   17                68  ok
      s3       BM1     Mill          2.1249        1.500           0.11                   -2                64  ok
      s4       Mill    BM2           5.6031        2.100          -1.11                   16                69  ok
      s6       Bridge  Quarry        7.9015        1.100           0.30                   -6                59  ok         cut off
      s7       Quarry  Bridge       -7.9021        1.100           0.30                   -6                59  ok         cut off
      s8       Quarry  Tower        12.3307        0.600           0.00                    -                 -  unchecked  cut off

    Loop misclosures
      loop  misclosure (0.1 mm)  allowed (0.1 mm)  check  length (km)  route
         1                   13                75  ok           3.500  Mill [-s3] BM1 [+s1] Church [+s2] Mill
         2                   -6                59  ok           2.200  Quarry [+s7] Bridge [+s6] Quarry

    Undecided sections
      section  from    to    epoch  instrument  observer
      s10      Church  Well  2020   (blank)     Ortiz

    """,
}

// A line misses its second benchmark by 100 mm, and is in no loop.
const missed_benchmark = Case {
  files: Files {
    marks: "mark\nBM1\nBM2\nBM3\nA\nB\n",
    benchmarks: "mark,height_m\nBM1,100\nBM2,103\nBM3,105\n",
    sections: sections_header + """
      s1,BM1,A,1.0000,1,2020,DL-3,Kim
      s2,B,A,-1.0500,2,2020,DL-3,Kim
      s3,B,BM2,1.0500,1,2020,DL-3,Kim
      s4,BM2,BM3,2.0030,2.25,2021,NA-2,Lee

      """,
  },
  options: "--tolerance 4",
  report: """
    Condition: true
    Sections: 4 used, 0 excluded, 0 undecided
    Tolerance: 4.00 mm per root km
    Over tolerance: loops 0, sections 3
    Unchecked: sections 0, heights 0
    Error of 1 km: 35.38 mm (redundancy 2)

    Sections over tolerance
      section  from  to   misclosure (0.1 mm)  allowed (0.1 mm)  epoch  instrument  observer
      s1       BM1   A                   1000                80  2020   DL-3        Kim
      s2       B     A                  -1000                80  2020   DL-3        Kim
      s3       B     BM2                 1000                80  2020   DL-3        Kim

    Adjusted heights
      mark  height (m)  error (mm)
      BM1    100.00000        0.00  held
      BM2    103.00000        0.00  held
      BM3    105.00000        0.00  held
      A      100.97500       30.64
      B      101.97500       30.64

    Cut-off groups: none

    Residuals of the used sections
      section  from  to   observed (m)  length (km)  residual (mm)  misclosure (0.1 mm)  allowed (0.1 mm)  check
      s1       BM1   A          1.0000        1.000         -25.00                 1000                80  over
      s2       B     A         -1.0500        2.000          50.00                -1000                80  over
      s3       B     BM2        1.0500        1.000         -25.00                 1000                80  over
      s4       BM2   BM3        2.0030        2.250          -3.00                   30                60  ok

    Loop misclosures: none

    Undecided sections: none

    """,
}

// A blunder of 30 mm in s5 puts its neighbors over too.
const blunder = Case {
  files: Files {
    marks: "mark\nBM\nA\nB\nC\n",
    benchmarks: "mark,height_m\nBM,50\n",
    sections: sections_header + """
      s1,BM,A,1.0004,1.2,2019,DL-3,Kim
      s2,BM,B,2.4997,1.7,2019,DL-3,Kim
      s3,BM,C,-0.7502,0.9,2021,NA-2,Lee
      s4,A,B,1.5006,1.1,2021,NA-2,Lee
      s5,B,C,-3.2199,1.4,2022.5,DL-3,
      s6,C,A,1.7495,2.3,2022,DL-3,Ortiz
      s7,B,C,-3.2501,1.4,2016,DL-3,Kim

      """,
    condition: "epoch >= 2019\n",
  },
  options: "--tolerance 4",
  report: """
    Condition: epoch >= 2019
    Sections: 6 used, 1 excluded, 0 undecided
    Tolerance: 4.00 mm per root km
    Over tolerance: loops 1, sections 5
    Unchecked: sections 0, heights 0
    Error of 1 km: 10.49 mm (redundancy 3)

    Sections over tolerance
      section  from  to  misclosure (0.1 mm)  allowed (0.1 mm)  epoch   instrument  observer
      s5       B     C                   303                67  2022.5  DL-3        (blank)
      s3       BM    C                  -182                63  2021    NA-2        Lee
      s4       A     B                   162                65  2021    NA-2        Lee
      s2       BM    B                   138                67  2019    DL-3        Kim
      s6       C     A                   124                74  2022    DL-3        Ortiz

    Adjusted heights
      mark  height (m)  error (mm)
      BM      50.00000        0.00  held
      A       50.99750        8.45
      B       52.49146        8.68
      C       49.25633        7.96

    Cut-off groups: none

    Residuals of the used sections
      section  from  to  observed (m)  length (km)  residual (mm)  misclosure (0.1 mm)  allowed (0.1 mm)  check
      s1       BM    A         1.0004        1.200          -2.90                   63                65  ok
      s2       BM    B         2.4997        1.700          -8.24                  138                67  over
      s3       BM    C        -0.7502        0.900           6.53                 -182                63  over
      s4       A     B         1.5006        1.100          -6.64                  162                65  over
      s5       B     C        -3.2199        1.400         -15.23                  303                67  over
      s6       C     A         1.7495        2.300          -8.33                  124                74  over

    Loop misclosures
      loop  misclosure (0.1 mm)  allowed (0.1 mm)  check  length (km)  route
         1                  -13                80  ok           4.000  B [-s4] A [-s1] BM [+s2] B
         2                 -300                80  over         4.000  C [-s5] B [-s2] BM [+s3] C
         3                  -11                84  ok           4.400  C [+s6] A [-s1] BM [+s3] C

    Undecided sections: none

    """,
}

// A loop at the end of a spur checks its sections, but not its heights.
const spurs = Case {
  files: Files {
    marks: "mark\nBM\nA\nB\nC\nD\n",
    benchmarks: "mark,height_m\nBM,20\n",
    sections: sections_header + """
      s1,BM,A,1.0000,1,2020,DL-3,Kim
      s2,A,BM,-1.0020,1,2020,DL-3,Kim
      s3,A,B,2.0000,3.5,2020,DL-3,Kim
      s4,B,C,0.5000,1,2020,DL-3,Lee
      s5,C,B,-0.4990,1,2020,DL-3,Lee
      s6,C,BM,-3.5000,4,2020,DL-2,Lee
      s7,B,BM,-3.0000,4,2020,,Lee
      s8,D,BM,0.2500,0.25,2020,DL-3,Kim

      """,
    condition: "instrument in ('DL-3', 'DL3')\n",
  },
  options: "--tolerance 2.5",
  report: """
    Condition: instrument in ('DL-3', 'DL3')
    Sections: 6 used, 1 excluded, 1 undecided
    Warning: no section has instrument = 'DL3'
    Tolerance: 2.50 mm per root km
    Over tolerance: loops 0, sections 0
    Unchecked: sections 2, heights 3
    Error of 1 km: 1.12 mm (redundancy 2)

    Sections over tolerance: none

    Adjusted heights
      mark  height (m)  error (mm)
      BM      20.00000        0.00  held
      A       21.00100        0.79
      B       23.00100        2.24  unchecked
      C       23.50050        2.37  unchecked
      D       19.75000        0.56  unchecked

    Cut-off groups: none

    Residuals of the used sections
      section  from  to  observed (m)  length (km)  residual (mm)  misclosure (0.1 mm)  allowed (0.1 mm)  check
      s1       BM    A         1.0000        1.000           1.00                  -20                35  ok
      s2       A     BM       -1.0020        1.000           1.00                  -20                35  ok
      s3       A     B         2.0000        3.500           0.00                    -                 -  unchecked
      s4       B     C         0.5000        1.000          -0.50                   10                35  ok
      s5       C     B        -0.4990        1.000          -0.50                   10                35  ok
      s8       D     BM        0.2500        0.250           0.00                    -                 -  unchecked

    Loop misclosures
      loop  misclosure (0.1 mm)  allowed (0.1 mm)  check  length (km)  route
         1                  -20                35  ok           2.000  A [+s2] BM [+s1] A
         2                   10                35  ok           2.000  C [+s5] B [+s4] C

    Undecided sections
      section  from  to  epoch  instrument  observer
      s7       B     BM  2020   (blank)     Lee

    """,
}

// With nothing to spare, the errors are unknown.
const no_redundancy = Case {
  files: Files {
    marks: "mark\nBM\nA\nB\n",
    benchmarks: "mark,height_m\nBM,10\n",
    sections: sections_header + """
      s1,BM,A,1.2345,2,2020,DL-3,Kim

      """,
  },
  options: "--tolerance 1000",
  report: """
    Condition: true
    Sections: 1 used, 0 excluded, 0 undecided
    Tolerance: 1000.00 mm per root km
    Over tolerance: loops 0, sections 0
    Unchecked: sections 1, heights 1
    Error of 1 km: unknown (redundancy 0)

    Sections over tolerance: none

    Adjusted heights
      mark  height (m)  error (mm)
      BM      10.00000        0.00  held
      A       11.23450           -  unchecked

    Cut-off groups
      group  mark
          1  B

    Residuals of the used sections
      section  from  to  observed (m)  length (km)  residual (mm)  misclosure (0.1 mm)  allowed (0.1 mm)  check
      s1       BM    A         1.2345        2.000           0.00                    -                 -  unchecked

    Loop misclosures: none

    Undecided sections: none

    """,
}

// Misclosures at the allowance and just over, the least allowance, and a cut-off loop.
const limits = Case {
  files: Files {
    marks: "mark\nBM\nA\nB\nC\nP\nQ\n",
    benchmarks: "mark,height_m\nBM,0\n",
    sections: sections_header + """
      s1,BM,A,1.0000,1,2020,DL-3,Kim
      s2,A,BM,-0.9920,3,2020,DL-3,Kim
      s3,BM,B,2.0000,1,2020,DL-3,Kim
      s4,B,BM,-2.0057,0.99,2020,DL-3,Kim
      s5,BM,C,0.1000,0.00002,2020,DL-3,Kim
      s6,C,BM,-0.1001,0.00008,2020,DL-3,Kim
      s7,P,Q,3.0000,2,2021,NA-2,Lee
      s8,Q,P,-2.9500,2,2021,NA-2,Lee

      """,
  },
  options: "--tolerance 4",
  report: """
    Condition: true
    Sections: 8 used, 0 excluded, 0 undecided
    Tolerance: 4.00 mm per root km
    Over tolerance: loops 2, sections 4
    Unchecked: sections 0, heights 0
    Error of 1 km: 6.64 mm (redundancy 3)

    Sections over tolerance
      section  from  to  misclosure (0.1 mm)  allowed (0.1 mm)  epoch  instrument  observer
      s7       P     Q                   500                80  2021   NA-2        Lee
      s8       Q     P                   500                80  2021   NA-2        Lee
      s3       BM    B                   -57                56  2020   DL-3        Kim
      s4       B     BM                  -57                56  2020   DL-3        Kim

    Adjusted heights
      mark  height (m)  error (mm)
      BM       0.00000        0.00  held
      A        0.99800        5.75
      B        2.00286        4.68
      C        0.10002        0.03

    Cut-off groups
      group  mark
          1  P
          1  Q

    Residuals of the used sections
      section  from  to  observed (m)  length (km)  residual (mm)  misclosure (0.1 mm)  allowed (0.1 mm)  check
      s1       BM    A         1.0000        1.000          -2.00                   80                80  ok
      s2       A     BM       -0.9920        3.000          -6.00                   80                80  ok
      s3       BM    B         2.0000        1.000           2.86                  -57                56  over
      s4       B     BM       -2.0057        0.990           2.84                  -57                56  over
      s5       BM    C         0.1000     0.000020           0.02                   -1                 1  ok
      s6       C     BM       -0.1001     0.000080           0.08                   -1                 1  ok
      s7       P     Q         3.0000        2.000         -25.00                  500                80  over   cut off
      s8       Q     P        -2.9500        2.000         -25.00                  500                80  over   cut off

    Loop misclosures
      loop  misclosure (0.1 mm)  allowed (0.1 mm)  check  length (km)  route
         1                   80                80  ok           4.000  A [+s2] BM [+s1] A
         2                  -57                56  over         1.990  B [+s4] BM [+s3] B
         3                   -1                 1  ok        0.000100  C [+s6] BM [+s5] C
         4                  500                80  over         4.000  Q [+s8] P [+s7] Q

    Undecided sections: none

    """,
}

// With no benchmark, every mark is cut off, but the sections are still checked.
const no_benchmarks = Case {
  files: Files {
    marks: "mark\nA\nB\nC\nD\n",
    benchmarks: "mark,height_m\n",
    sections: sections_header + """
      s1,A,B,1.0000,1,2020,DL-3,Kim
      s2,B,A,-1.0120,3,2020,DL-3,Lee
      s3,C,B,0.5000,2,2020,DL-3,Lee

      """,
  },
  options: "--tolerance 4",
  report: """
    Condition: true
    Sections: 3 used, 0 excluded, 0 undecided
    Tolerance: 4.00 mm per root km
    Over tolerance: loops 1, sections 2
    Unchecked: sections 1, heights 0
    Error of 1 km: unknown (redundancy 0)

    Sections over tolerance
      section  from  to  misclosure (0.1 mm)  allowed (0.1 mm)  epoch  instrument  observer
      s1       A     B                  -120                80  2020   DL-3        Kim
      s2       B     A                  -120                80  2020   DL-3        Lee

    Adjusted heights: none

    Cut-off groups
      group  mark
          1  A
          1  B
          1  C
          2  D

    Residuals of the used sections
      section  from  to  observed (m)  length (km)  residual (mm)  misclosure (0.1 mm)  allowed (0.1 mm)  check
      s1       A     B         1.0000        1.000           3.00                 -120                80  over       cut off
      s2       B     A        -1.0120        3.000           9.00                 -120                80  over       cut off
      s3       C     B         0.5000        2.000           0.00                    -                 -  unchecked  cut off

    Loop misclosures
      loop  misclosure (0.1 mm)  allowed (0.1 mm)  check  length (km)  route
         1                 -120                80  over         4.000  B [+s2] A [+s1] B

    Undecided sections: none

    """,
}

// A row that's entered twice checks itself, and N/A isn't a blank tag.
const entered_twice = Case {
  files: Files {
    marks: "mark\nA\nB\nC\n",
    benchmarks: "mark,height_m\nA,100\n",
    sections: sections_header + """
      s1,A,B,1.5000,1,2019,N/A,Kim
      s2,A,B,1.5000,1,2019,N/A,Kim
      s3,B,C,0.2500,1,2019,,Kim
      s4,B,C,0.2500,1,2019,DL-2,Kim

      """,
    condition: "instrument != 'DL-2'\n",
  },
  options: "--tolerance 4",
  report: """
    Condition: instrument != 'DL-2'
    Sections: 2 used, 1 excluded, 1 undecided
    Tolerance: 4.00 mm per root km
    Over tolerance: loops 0, sections 0
    Unchecked: sections 0, heights 0
    Error of 1 km: 0.00 mm (redundancy 1)

    Sections over tolerance: none

    Adjusted heights
      mark  height (m)  error (mm)
      A      100.00000        0.00  held
      B      101.50000        0.00

    Cut-off groups
      group  mark
          1  C

    Residuals of the used sections
      section  from  to  observed (m)  length (km)  residual (mm)  misclosure (0.1 mm)  allowed (0.1 mm)  check
      s1       A     B         1.5000        1.000           0.00                    0                57  ok
      s2       A     B         1.5000        1.000           0.00                    0                57  ok

    Loop misclosures
      loop  misclosure (0.1 mm)  allowed (0.1 mm)  check  length (km)  route
         1                    0                57  ok           2.000  B [-s2] A [+s1] B

    Undecided sections
      section  from  to  epoch  instrument  observer
      s3       B     C   2019   (blank)     Kim

    """,
}

test "the worked cases for a tolerance give their reports" with scenarios {
  worked = each(
    two_benchmarks, missed_benchmark, blunder, spurs, no_redundancy, limits, no_benchmarks,
    entered_twice,
  )

  worked.expect_report()
}

test "a loop is over once the allowance shown is less than its misclosure" with scenarios {
  (tolerance, figures) = each(("1.71", "30  ok  "), ("1.70", "29  over"))
  printed = """
    Loop misclosures
      loop  misclosure (0.1 mm)  allowed (0.1 mm)  check  length (km)  route
         1                  -30                {figures}         3.000  A [+s2] BM [+s1] A

    """

  expect every_table.files.run("--tolerance {tolerance}").stdout.contains(printed)
}
