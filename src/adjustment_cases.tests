// Worked cases for the main job, some of which other tests start from.
import server/scenarios
import ./printed { printed_rows }
import ./runs { Case, Files, sections_header }

// The report has a warning, and a row in every table.
pub const every_table = Case {
  files: Files {
    marks: "mark\nBM\nA\nB\nC\nD\n",
    benchmarks: "mark,height_m\nBM,100\n",
    sections: sections_header + """
      s1,BM,A,1.0000,1,2019,DL-3,Kim
      s2,A,BM,-1.0030,2,2020,DL-3,
      s3,A,B,2.0000,1,2018,DL-3,Kim
      s4,B,C,0.5000,1,2021,NA-1,Lee
      s5,C,BM,-3.5000,1,2021,,Lee
      """,
    condition: "epoch >= 2019\n  and instrument != 'DL-2'\n",
  },
  report: """
    Condition: epoch >= 2019 and instrument != 'DL-2'
    Sections: 3 used, 1 excluded, 1 undecided
    Warning: no section has instrument = 'DL-2'

    Adjusted heights
      mark  height (m)
      BM     100.00000  held
      A      101.00100

    Cut-off groups
      group  mark
          1  B
          1  C
          2  D

    Residuals of the used sections
      section  from  to  observed (m)  length (km)  residual (mm)
      s1       BM    A         1.0000        1.000           1.00
      s2       A     BM       -1.0030        2.000           2.00
      s4       B     C         0.5000        1.000           0.00  cut off

    Loop misclosures
      loop  misclosure (0.1 mm)  length (km)  route
         1                  -30        3.000  A [+s2] BM [+s1] A

    Undecided sections
      section  from  to  epoch  instrument  observer
      s5       C     BM  2021   (blank)     Lee

    """,
}

// Two crews level one section each.
pub const two_crews = Case {
  files: Files {
    marks: "mark\nA\nB\nC\n",
    benchmarks: "mark,height_m\nA,100.0000\n",
    sections: sections_header + """
      s1,A,B,1.2000,1,2020,DL-3,Kim
      s2,B,C,-0.3500,2,2020,DL-2,Lee

      """,
  },
  report: """
    Condition: true
    Sections: 2 used, 0 excluded, 0 undecided

    Adjusted heights
      mark  height (m)
      A      100.00000  held
      B      101.20000
      C      100.85000

    Cut-off groups: none

    Residuals of the used sections
      section  from  to  observed (m)  length (km)  residual (mm)
      s1       A     B         1.2000        1.000           0.00
      s2       B     C        -0.3500        2.000           0.00

    Loop misclosures: none

    Undecided sections: none

    """,
}

// Two loops meet at the benchmark, and a third is at the end of a spur.
const three_loops = Case {
  files: Files {
    marks: "mark\nBM\nP1\nP2\nQ1\nQ2\nS\nX\nY\n",
    benchmarks: "mark,height_m\nBM,50\n",
    sections: sections_header + """
      p1,BM,P1,1.2000,1,2020,DL-3,Kim
      p2,P1,P2,0.3000,1,2020,DL-3,Kim
      p3,P2,BM,-1.5030,1,2020,DL-3,Kim
      q1,BM,Q1,-0.4000,0.5,2021,DL-3,Lee
      q2,Q2,Q1,-0.2500,1,2021,DL-3,Lee
      q3,BM,Q2,-0.1520,0.5,2021,DL-3,Lee
      t1,S,P2,-2.0001,0.7,2021,DL-3,Lee
      x1,S,X,0.1000,1,2022,NA-2,Kim
      x2,X,Y,0.2000,2,2022,NA-2,Kim
      x3,Y,S,-0.2992,1,2022,NA-2,Kim

      """,
  },
  report: """
    Condition: true
    Sections: 10 used, 0 excluded, 0 undecided

    Adjusted heights
      mark  height (m)
      BM      50.00000  held
      P1      51.20100
      P2      51.50200
      Q1      49.59950
      Q2      49.84850
      S       53.50210
      X       53.60190
      Y       53.80150

    Cut-off groups: none

    Residuals of the used sections
      section  from  to  observed (m)  length (km)  residual (mm)
      p1       BM    P1        1.2000        1.000           1.00
      p2       P1    P2        0.3000        1.000           1.00
      p3       P2    BM       -1.5030        1.000           1.00
      q1       BM    Q1       -0.4000        0.500          -0.50
      q2       Q2    Q1       -0.2500        1.000           1.00
      q3       BM    Q2       -0.1520        0.500           0.50
      t1       S     P2       -2.0001        0.700           0.00
      x1       S     X         0.1000        1.000          -0.20
      x2       X     Y         0.2000        2.000          -0.40
      x3       Y     S        -0.2992        1.000          -0.20

    Loop misclosures
      loop  misclosure (0.1 mm)  length (km)  route
         1                  -30        3.000  P2 [+p3] BM [+p1] P1 [+p2] P2
         2                   20        2.000  Q2 [-q3] BM [+q1] Q1 [-q2] Q2
         3                    8        4.000  Y [+x3] S [+x1] X [+x2] Y

    Undecided sections: none

    """,
}

// A blank tag leaves a section undecided only if the condition's other parts don't settle it.
const blank_tags = Case {
  files: Files {
    marks: "mark\nA\nB\nC\n",
    benchmarks: "mark,height_m\nA,100\n",
    sections: sections_header + """
      s1,A,B,1.5000,1,2019.5,,Kim
      s2,A,B,1.5030,2,,DL-3,KIM
      s3,B,C,0.2500,1,2019,DL-3,
      s4,B,C,0.2510,1,2019,DL-2,Lee
      s5,C,A,-1.7500,1,,,

      """,
    condition: "observer like 'k_m' or epoch > 2019 or epoch = null and instrument = null\n",
  },
  report: """
    Condition: observer like 'k_m' or epoch > 2019 or epoch = null and instrument = null
    Sections: 3 used, 1 excluded, 1 undecided

    Adjusted heights
      mark  height (m)
      A      100.00000  held
      B      101.50100
      C      101.75000

    Cut-off groups: none

    Residuals of the used sections
      section  from  to  observed (m)  length (km)  residual (mm)
      s1       A     B         1.5000        1.000           1.00
      s2       A     B         1.5030        2.000          -2.00
      s5       C     A        -1.7500        1.000           0.00

    Loop misclosures
      loop  misclosure (0.1 mm)  length (km)  route
         1                  -30        3.000  B [-s2] A [+s1] B

    Undecided sections
      section  from  to  epoch  instrument  observer
      s3       B     C   2019   DL-3        (blank)

    """,
}

test "prints the report" with scenarios {
  each(every_table, two_crews, three_loops, blank_tags).expect_report()
}

test "a survey with no marks has an empty report" with scenarios {
  outcome = Files {
    ..every_table.files,
    marks: "mark",
    benchmarks: "mark,height_m",
    sections: sections_header.trim(),
  }.run()

  expect outcome.exit_code == 0 and outcome.stdout.count(": none\n") == 5
}

// B is exactly halfway between two hundredths of a millimeter, and so is each mark beyond it.
const halfway_spur = Files {
  marks: "mark\nA\nB\nC\nD\nE\n",
  benchmarks: "mark,height_m\nA,947.5958\n",
  sections: sections_header + """
    s1,A,B,1.8504,1,,,
    s2,A,B,1.8505,3,,,
    s3,B,C,5.9587,0.909,,,
    s4,C,D,9.8171,1.642,,,
    s5,D,E,-3.1035,1.816,,,
    """,
}

test "a spur has no residuals, whichever way its first mark is rounded" with scenarios {
  printed = halfway_spur.run(each("", "--tolerance 4")).stdout
  expect printed_rows(printed, "Residuals")[2..].map(row => row[5]) == ["0.00", "0.00", "0.00"]

  heights = printed_rows(printed, "Adjusted")[1..].map(row => row[1])
  expect heights == ["949.44622", "955.40492", "965.22202", "962.11852"]
    or heights == ["949.44623", "955.40493", "965.22203", "962.11853"]
}
