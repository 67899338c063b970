// Worked cases for quotes that run over several lines of a CSV file.
import server/scenarios
import ./adjustment_cases { two_crews }
import ./runs { Case, Files, sections_header }

test "a stray quote that would swallow rows is refused, with its file and line" with scenarios {
  columns = sections_header.trim()
  (s1, s2, s3) = (
    "s1,A,B,1.2000,1,2020,DL-3,Kim",
    "s2,A,B,1.2040,1,2020,DL-3,Lee",
    "s3,B,C,-0.35,2,2020,DL-3,Kim",
  )

  in_row = "{columns},note\n{s1},\"old bolt\n{s2},windy\n{s3},bolt is up 6\"\n"
  in_header = "{columns},\"note\n{s1},bolt is up 6\"\n{s3},windy\n"
  benchmarks = "mark,height_m,note\nA,100.0000,\"brass cap\nC,100.8530,bolt is up 6\"\n"
  marks = "mark,note\nA,\nB,\nC,\"brass cap\nD,bolt is up 6\"\n"
  (files, path, line) = each(
    (Files { ..two_crews.files, sections: in_row }, "s.csv", 2),
    (Files { ..two_crews.files, sections: in_header }, "s.csv", 1),
    (Files { ..two_crews.files, benchmarks }, "b.csv", 2),
    (Files { ..two_crews.files, marks }, "m.csv", 4),
  )

  problem = "a quote takes in a line with enough commas to be a row"
  files.expect_mistake("{path}: {problem}, in the row that starts on line {line}")
}

test "a note can run over lines that have fewer commas than the header" with scenarios {
  noted = """
    section,from,to,difference_m,length_km,epoch,instrument,observer,note
    s1,A,B,1.2000,1,2020,DL-3,Kim,"
    setups 1,2,3,4,5,6,7,8
    "
    s2,B,C,-0.3500,2,2020,DL-2,Lee,windy
    """

  Case { ..two_crews, files: Files { ..two_crews.files, sections: noted } }.expect_report()

  one_more_comma = noted.replace("\"\nsetups", "\"windy\nsetups").replace("8\n", "8,9\nrod bent")
  refused = Files { ..two_crews.files, sections: one_more_comma }.run()
  expect refused.exit_code == 1 and refused.stdout == "" and refused.stderr.contains("quote")
}
