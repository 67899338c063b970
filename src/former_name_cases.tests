// Worked cases for former names.
import server/scenarios
import ./runs { Case, Files, sections_header }

const bm1 = "mark,height_m\nBM1,100.0000\n"

// A loop closes through a mark that was renamed.
const renamed = Case {
  files: Files {
    marks: "mark,former_names\nBM1,\nChurch,K12\nMill,\n",
    benchmarks: bm1,
    sections: sections_header + """
      s1,BM1,K12,1.2500,1,2016,DL-2,Kim
      s2,Church,Mill,0.7500,1,2021,DL-3,Lee
      s3,Mill,BM1,-2.0040,2,2021,DL-3,Lee

      """,
  },
  report: """
    Condition: true
    Sections: 3 used, 0 excluded, 0 undecided

    Adjusted heights
      mark    height (m)
      BM1      100.00000  held
      Church   101.25100
      Mill     102.00200

    Cut-off groups: none

    Residuals of the used sections
      section  from    to      observed (m)  length (km)  residual (mm)
      s1       BM1     Church        1.2500        1.000           1.00
      s2       Church  Mill          0.7500        1.000           1.00
      s3       Mill    BM1          -2.0040        2.000           2.00

    Loop misclosures
      loop  misclosure (0.1 mm)  length (km)  route
         1                  -40        4.000  Mill [+s3] BM1 [+s1] Church [+s2] Mill

    Undecided sections: none

    """,
}

// Three seasons check each other, and the benchmark was renamed too.
const three_seasons = Case {
  files: Files {
    marks: "former_names,note,mark\nFBM 7,,BM1\nK12; 0417,,Church\n ;K13;; K13 ;,,Mill\nK14,,Weir\n",
    benchmarks: "mark,height_m\nFBM 7,100.0000\n",
    sections: sections_header + """
      s1,FBM 7,0417,1.2500,1,2009,NA-2,Ortiz
      s2,K12,BM1,-1.2510,1,2016,DL-2,Kim
      s3,BM1,Church,1.2800,1,2021,DL-3,Lee
      s4,K12,K13,0.7500,2,2016,DL-2,Kim
      s5,Mill,K14,-0.3000,0.5,2021,DL-3,Lee

      """,
  },
  options: "--tolerance 4",
  report: """
    Condition: true
    Sections: 5 used, 0 excluded, 0 undecided
    Tolerance: 4.00 mm per root km
    Over tolerance: loops 1, sections 3
    Unchecked: sections 2, heights 2
    Error of 1 km: 17.04 mm (redundancy 2)

    Sections over tolerance
      section  from    to      misclosure (0.1 mm)  allowed (0.1 mm)  epoch  instrument  observer
      s3       BM1     Church                  295                49  2021   DL-3        Lee
      s1       BM1     Church                 -155                49  2009   NA-2        Ortiz
      s2       Church  BM1                     140                49  2016   DL-2        Kim

    Adjusted heights
      mark    height (m)  error (mm)
      BM1      100.00000        0.00  held
      Church   101.26033        9.84
      Mill     102.01033       26.03  unchecked
      Weir     101.71033       28.68  unchecked

    Cut-off groups: none

    Residuals of the used sections
      section  from    to      observed (m)  length (km)  residual (mm)  misclosure (0.1 mm)  allowed (0.1 mm)  check
      s1       BM1     Church        1.2500        1.000          10.33                 -155                49  over
      s2       Church  BM1          -1.2510        1.000          -9.33                  140                49  over
      s3       BM1     Church        1.2800        1.000         -19.67                  295                49  over
      s4       Church  Mill          0.7500        2.000           0.00                    -                 -  unchecked
      s5       Mill    Weir         -0.3000        0.500           0.00                    -                 -  unchecked

    Loop misclosures
      loop  misclosure (0.1 mm)  allowed (0.1 mm)  check  length (km)  route
         1                  -10                57  ok           2.000  Church [+s2] BM1 [+s1] Church
         2                 -300                57  over         2.000  Church [-s3] BM1 [+s1] Church

    Undecided sections: none

    """,
}

// Cut-off groups and undecided sections show present names.
const cut_off = Case {
  files: Files {
    marks: "mark,former_names\nBM1,\nMill,K13\nChurch,K12\nWeir,K14;K15\n",
    benchmarks: bm1,
    sections: sections_header + """
      s1,BM1,K12,1.2500,1,2016,DL-2,Kim
      s2,K12,Mill,0.7500,1,2021,DL-3,Lee
      s3,K13,Church,-0.7520,1,2021,DL-3,Lee
      s4,K14,BM1,-1.7000,2,,DL-3,Kim

      """,
    condition: "epoch >= 2019\n",
  },
  report: """
    Condition: epoch >= 2019
    Sections: 2 used, 1 excluded, 1 undecided

    Adjusted heights
      mark  height (m)
      BM1    100.00000  held

    Cut-off groups
      group  mark
          1  Mill
          1  Church
          2  Weir

    Residuals of the used sections
      section  from    to      observed (m)  length (km)  residual (mm)
      s2       Church  Mill          0.7500        1.000           1.00  cut off
      s3       Mill    Church       -0.7520        1.000           1.00  cut off

    Loop misclosures
      loop  misclosure (0.1 mm)  length (km)  route
         1                   20        2.000  Church [-s3] Mill [-s2] Church

    Undecided sections
      section  from  to   epoch    instrument  observer
      s4       Weir  BM1  (blank)  DL-3        Kim

    """,
}

// A section's name or a tag is left alone, even if it's also a former name.
const lookalikes = Case {
  files: Files {
    marks: "mark,former_names\nBM1,\nChurch,Kim;s2\nMill,s1\n",
    benchmarks: bm1,
    sections: sections_header + """
      s1,BM1,Kim,1.2500,1,2016,DL-2,Kim
      s2,s2,s1,0.7500,1,2021,DL-3,Kim
      s3,Mill,BM1,-2.0040,2,2021,DL-3,Lee

      """,
    condition: "observer = 'Kim'\n",
  },
  report: """
    Condition: observer = 'Kim'
    Sections: 2 used, 1 excluded, 0 undecided

    Adjusted heights
      mark    height (m)
      BM1      100.00000  held
      Church   101.25000
      Mill     102.00000

    Cut-off groups: none

    Residuals of the used sections
      section  from    to      observed (m)  length (km)  residual (mm)
      s1       BM1     Church        1.2500        1.000           0.00
      s2       Church  Mill          0.7500        1.000           0.00

    Loop misclosures: none

    Undecided sections: none

    """,
}

test "the worked cases for former names give their reports" with scenarios {
  each(renamed, three_seasons, cut_off, lookalikes).expect_report()
}

test "a mistake with a former name exits with 1, and names the file and the line" with scenarios {
  church = "mark,former_names\nBM1,\nChurch,K12\n"
  s1 = "s1,BM1,Church,1.2500,1,2016,DL-2,Kim\n"
  (marks, rows, problem) = each(
    (church + "Mill,K13; K12\n", s1, "m.csv: the former name K12 is given to two marks, on line 4"),
    (
      church + "K12,\n",
      s1,
      "m.csv: K12 is one mark's present name and another's former name, on line 4",
    ),
    (
      church,
      s1 + "s2,K12,Church,0.0000,0.1,2021,DL-3,Lee\n",
      "s.csv: the section starts and ends at Church, on line 3",
    ),
    (
      church,
      "s1,BM1,K12,1.2500,1,2016,DL-2,Kim\ns2,k12,BM1,-1.2500,1,2021,DL-3,Lee\n",
      "s.csv: there's no mark called k12, on line 3",
    ),
    (
      "mark,former_names,former_names\nBM1,,\nChurch,K12,0417\n",
      s1,
      "m.csv: the header has 2 columns called former_names",
    ),
  )

  Files { marks, benchmarks: bm1, sections: sections_header + rows }.expect_mistake(problem)
}

test "a slip in the header of the former names is refused" with scenarios {
  heading = each("Former_names", "Former names", "former names", "\"former_names\n\"")
  files = Files {
    marks: "mark,{heading}\nA,\nChurch,K12\nK12,\n",
    benchmarks: "mark,height_m\nA,100\n",
    sections: sections_header + "s1,A,K12,1,1,2016,DL-3,Kim\ns2,A,Church,1.05,1,2019,DL-3,Kim\n",
  }

  files.expect_mistake("m.csv: column 2 of the header should be spelled former_names")
}

// Each file has a heading that's nearly a slip.
const near_slips = Case {
  files: Files {
    marks: "mark, former_names ,former owner\nA,,\nChurch,K12,Parish\n",
    benchmarks: "mark,height_m,formername\nA,100,x\n",
    sections: """
      section,from,to,difference_m,length_km,epoch,instrument,observer,Former names
      s1,A,K12,1,1,2016,DL-3,Kim,x
      s2,A,Church,1.05,1,2019,DL-3,Kim,x

      """,
  },
  report: """
    Condition: true
    Sections: 2 used, 0 excluded, 0 undecided

    Adjusted heights
      mark    height (m)
      A        100.00000  held
      Church   101.02500

    Cut-off groups: none

    Residuals of the used sections
      section  from  to      observed (m)  length (km)  residual (mm)
      s1       A     Church        1.0000        1.000          25.00
      s2       A     Church        1.0500        1.000         -25.00

    Loop misclosures
      loop  misclosure (0.1 mm)  length (km)  route
         1                 -500        2.000  Church [-s2] A [+s1] Church

    Undecided sections: none

    """,
}

test "spaces around former_names, other columns and other files' headers aren't slips"
    with scenarios {
  near_slips.expect_report()
}
