const flat = Section { difference: 0, length: 1 }

fn three_marks() -> Survey {
  var survey = Survey.new()
  for name in ["A", "B", "C"] { survey.add_mark(name) }
  survey
}

test "a section keeps its name and its ends" {
  var survey = three_marks()
  survey.add_section("first", "C", "A", flat)
  survey.add_section("second", "C", "B", flat)
  expect survey.ends_of(0) == (2, 0) and survey.ends_of(1) == (2, 1)
  expect survey.section_name(1) == "second" and survey.mark_name(2) == "C"
}

test "a name can't be listed twice" {
  var survey = three_marks()
  survey.add_benchmark("A", 10)
  survey.add_section("s", "A", "B", flat)
  expect survey.add_mark("B") fails :repeated_mark("B")
  expect survey.add_benchmark("A", 11) fails :repeated_benchmark("A")
  expect survey.add_section("s", "B", "C", flat) fails :repeated_section("s")
  expect survey.marks.by_id.values[0].fixed_height == 10 and survey.ends_of(0) == (0, 1)
}

test "a section joins two different marks that exist" {
  var survey = three_marks()
  expect survey.add_section("s", "X", "A", flat) fails :unknown_mark("X")
  expect survey.add_section("s", "A", "b", flat) fails :unknown_mark("b")
  expect survey.add_section("s", "A", "A", flat) fails :same_ends("A")
  expect survey.sections.by_id.size() == 0
}

test "a benchmark has to be a mark" {
  var survey = three_marks()
  expect survey.add_benchmark("X", 1) fails :unknown_mark("X")
}

// A was once called K1, and B was K2 and K3.
fn renamed_marks() -> Survey {
  var survey = three_marks()
  for (name, former) in [("A", "K1"), ("B", "K2"), ("B", "K3")] {
    survey.add_former_name(name, former)
  }

  survey
}

test "a former name stands for its mark, which keeps its present name" {
  var survey = renamed_marks()
  survey.add_benchmark("K2", 10)
  survey.add_section("K1", "K3", "K1", flat)
  expect survey.marks.by_id.values.map(mark => mark.fixed_height) == [none, some(10), none]
  expect survey.ends_of(0) == (1, 0) and survey.section_name(0) == "K1"
  expect survey.mark_name(0) == "A" and survey.mark_name(1) == "B"
}

test "a name that's given twice for one mark counts once" {
  var survey = renamed_marks()
  survey.add_former_name("B", each("K2", "B"))
  expect survey.former_names == renamed_marks().former_names
}

test "two marks can't share a name, whichever of them has it first" {
  var survey = renamed_marks()
  expect survey.add_former_name("C", "K1") fails :shared_former_name("K1")
  expect survey.add_former_name("C", "A") fails :reused_name("A")
  expect survey.add_mark("K1") fails :reused_name("K1")
  expect survey.former_names == renamed_marks().former_names and survey.marks.by_id.size() == 3
}

test "two names of one mark are refused as its present name would be" {
  var survey = renamed_marks()
  (first, second) = (each("B", "K2", "K3"), each("B", "K2", "K3"))
  survey.add_benchmark(first, 10)
  expect survey.add_benchmark(second, 10) fails :repeated_benchmark("B")
  expect survey.add_section("s", first, second, flat) fails :same_ends("B")
}
