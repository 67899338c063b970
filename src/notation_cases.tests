// Worked cases for other ways to write the same thing.
import server/scenarios
import ./adjustment_cases { every_table }
import ./runs { Case, Files, sections_header }

// Each kind of hyphen is excluded, but another case isn't.
const pasted_tags = Case {
  files: Files {
    marks: "mark\nA\nB\n",
    benchmarks: "mark,height_m\nA,100\n",
    sections: sections_header + """
      s1,A,B,1.5001,1,2019,DL-2,Kim
      s2,A,B,1.5002,1,2019,DL\u{2010}2,Kim
      s3,A,B,1.5003,1,2019,DL\u{2011}2,Kim
      s4,A,B,1.5004,1,2019,DL\u{2012}2,Kim
      s5,A,B,1.5005,1,2019,DL\u{2013}2,Kim
      s6,A,B,1.5006,1,2019,DL\u{2212}2,Kim
      s7,A,B,1.5007,1,2019,dl-2,Kim
      s8,A,B,1.5008,1,2019,DL-3,Kim

      """,
    condition: "instrument != 'DL-2'\n",
  },
  report: """
    Condition: instrument != 'DL-2'
    Sections: 2 used, 6 excluded, 0 undecided

    Adjusted heights
      mark  height (m)
      A      100.00000  held
      B      101.50075

    Cut-off groups: none

    Residuals of the used sections
      section  from  to  observed (m)  length (km)  residual (mm)
      s7       A     B         1.5007        1.000           0.05
      s8       A     B         1.5008        1.000          -0.05

    Loop misclosures
      loop  misclosure (0.1 mm)  length (km)  route
         1                   -1        2.000  B [-s8] A [+s7] B

    Undecided sections: none

    """,
}

// Hyphens are mixed in names, former names, signs, tags and the condition.
const hyphens_everywhere = Case {
  files: Files {
    marks: "mark,former_names\nBM\u{2011}1,\nChurch,K\u{2013}12\nMill,\n",
    benchmarks: "mark,height_m\nBM-1,100\n",
    sections: sections_header + """
      s\u{2010}1,BM\u{2013}1,K-12,1.5,1,2019,DL-3,Kim
      s2,Church,Mill,\u{2212}0.5,1,2019,DL\u{2011}3,Kim
      s3,Mill,BM-1,\u{2013}0.9994,1,2019,DL-3,Lee
      s4,Mill,Church,0.5,1,2019,DL-2,Lee

      """,
    condition: "instrument = 'DL\u{2011}3'\n",
  },
  options: "--tolerance 4",
  report: """
    Condition: instrument = 'DL-3'
    Sections: 3 used, 1 excluded, 0 undecided
    Tolerance: 4.00 mm per root km
    Over tolerance: loops 0, sections 0
    Unchecked: sections 0, heights 0
    Error of 1 km: 0.35 mm (redundancy 1)

    Sections over tolerance: none

    Adjusted heights
      mark    height (m)  error (mm)
      BM-1     100.00000        0.00  held
      Church   101.49980        0.28
      Mill     100.99960        0.28

    Cut-off groups: none

    Residuals of the used sections
      section  from    to      observed (m)  length (km)  residual (mm)  misclosure (0.1 mm)  allowed (0.1 mm)  check
      s-1      BM-1    Church        1.5000        1.000          -0.20                    6                69  ok
      s2       Church  Mill         -0.5000        1.000          -0.20                    6                69  ok
      s3       Mill    BM-1         -0.9994        1.000          -0.20                    6                69  ok

    Loop misclosures
      loop  misclosure (0.1 mm)  allowed (0.1 mm)  check  length (km)  route
         1                    6                69  ok           3.000  Mill [+s3] BM-1 [+s-1] Church [+s2] Mill

    Undecided sections: none

    """,
}

test "the worked cases for hyphens give their reports" with scenarios {
  each(pasted_tags, hyphens_everywhere).expect_report()
}

test "two marks can't differ only in their hyphens" with scenarios {
  files = Files { ..pasted_tags.files, marks: "mark\nA\nK-12\nK\u{2011}12\n" }
  files.expect_mistake("m.csv: the mark K-12 is listed twice, on line 4")
}

// A height, differences and lengths as a spreadsheet writes them.
const exponents = Case {
  files: Files {
    marks: "mark\nA\nB\nC\n",
    benchmarks: "mark,height_m\nA,1.002345E+02\n",
    sections: sections_header + """
      s1,A,B,1.2E+00,1E+00,2019,DL-3,Kim
      s2,B,C,-1.25e1,2.00E+00,2019,DL-3,Kim
      s3,C,A,1.13008E1,1e0,2019,DL-3,Kim

      """,
  },
  report: """
    Condition: true
    Sections: 3 used, 0 excluded, 0 undecided

    Adjusted heights
      mark  height (m)
      A      100.23450  held
      B      101.43430
      C       88.93390

    Cut-off groups: none

    Residuals of the used sections
      section  from  to  observed (m)  length (km)  residual (mm)
      s1       A     B         1.2000        1.000          -0.20
      s2       B     C       -12.5000        2.000          -0.40
      s3       C     A        11.3008        1.000          -0.20

    Loop misclosures
      loop  misclosure (0.1 mm)  length (km)  route
         1                    8        4.000  C [+s3] A [+s1] B [+s2] C

    Undecided sections: none

    """,
}

test "the worked case for exponents gives its report" with scenarios { exponents.expect_report() }

test "a tag is chosen by how it reads, and not by what can't be seen in it" with scenarios {
  (tag, quoted, counts) = each(
    ("DL-2\u{a0}", "DL-2", "0 used, 1 excluded, 0 undecided"),
    ("\u{a0}", "DL-2", "0 used, 0 excluded, 1 undecided"),
    ("DL\u{a0}2", "DL 2", "0 used, 1 excluded, 0 undecided"),
    ("DL-2\u{200b}", "DL-2", "0 used, 1 excluded, 0 undecided"),
    ("DL-2", "DL-\u{ad}2", "0 used, 1 excluded, 0 undecided"),
    ("Mu\u{308}ller", "M\u{fc}ller", "0 used, 1 excluded, 0 undecided"),
    ("M\u{fc}ller", "Mu\u{308}ller", "0 used, 1 excluded, 0 undecided"),
    ("M\u{fc}ller", "Muller", "1 used, 0 excluded, 0 undecided"),
  )

  files = Files {
    ..every_table.files,
    sections: "{sections_header}s1,BM,A,1,1,2019,{tag},Kim\n",
    condition: "instrument != '{quoted}'",
  }

  expect (tag, files.run().stdout.lines()[1]) == (tag, "Sections: {counts}")
}

// The files have byte-order marks, CR LF, odd spaces and accents that are typed both ways.
const exported = Case {
  files: Files {
    marks: "\u{feff}note,mark\r\n\"bolt, north\", A\r\n\r\n,Mu\u{308}hle\r\n",
    benchmarks: "height_m,mark\r\n-2.5,A",
    sections: """
      \u{feff}observer,instrument,epoch,length_km,difference_m,to,from,section\r
      Mu\u{308}ller,DL-3,2019,1,+1.2,M\u{fc}hle,A,s1\r
      M\u{fc}ller\u{a0},DL-3,2020,3,-1.202,A,M\u{fc}h\u{200b}le, "s2" \r
      Muller,DL-3,2020,1,1.3,M\u{fc}hle,A,s3\r

      """,
    condition: "observer = 'Mu\u{308}ller'\r\n  and epoch >= 2019\r\n",
  },
  report: """
    Condition: observer = 'M\u{fc}ller' and epoch >= 2019
    Sections: 2 used, 1 excluded, 0 undecided

    Adjusted heights
      mark   height (m)
      A        -2.50000  held
      M\u{fc}hle    -1.29950

    Cut-off groups: none

    Residuals of the used sections
      section  from   to     observed (m)  length (km)  residual (mm)
      s1       A      M\u{fc}hle        1.2000        1.000           0.50
      s2       M\u{fc}hle  A           -1.2020        3.000           1.50

    Loop misclosures
      loop  misclosure (0.1 mm)  length (km)  route
         1                  -20        4.000  M\u{fc}hle [+s2] A [+s1] M\u{fc}hle

    Undecided sections: none

    """,
}

test "the worked case for files from other programs gives its report" with scenarios {
  exported.expect_report()
}
