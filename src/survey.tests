const flat = Section { difference: 0, length: 1 }

fn three_marks() -> Survey {
  var survey = Survey.new()
  for name in ["A", "B", "C"] { survey.add_mark(name) }
  survey
}

test "a section keeps its name and its ends" {
  var survey = three_marks()
  survey.add_section("first", "C", "A", flat)
  survey.add_section("second", "C", "B", flat)
  expect survey.ends_of(0) == (2, 0) and survey.ends_of(1) == (2, 1)
  expect survey.section_name(1) == "second" and survey.mark_name(2) == "C"
}

test "a name can't be listed twice" {
  var survey = three_marks()
  survey.add_benchmark("A", 10)
  survey.add_section("s", "A", "B", flat)
  expect survey.add_mark("B") fails :repeated_mark("B")
  expect survey.add_benchmark("A", 11) fails :repeated_benchmark("A")
  expect survey.add_section("s", "B", "C", flat) fails :repeated_section("s")
  expect survey.marks.by_id.values[0].fixed_height == 10 and survey.ends_of(0) == (0, 1)
}

test "a section joins two different marks that exist" {
  var survey = three_marks()
  expect survey.add_section("s", "X", "A", flat) fails :unknown_mark("X")
  expect survey.add_section("s", "A", "b", flat) fails :unknown_mark("b")
  expect survey.add_section("s", "A", "A", flat) fails :same_ends("A")
  expect survey.sections.by_id.size() == 0
}

test "a benchmark has to be a mark" {
  var survey = three_marks()
  expect survey.add_benchmark("X", 1) fails :unknown_mark("X")
}
