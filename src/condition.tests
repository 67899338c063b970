import decimal

fn tags(epoch: Str, take instrument: Text?) -> Tags {
  Tags { epoch: decimal.Unbounded.read(epoch), instrument }
}

fn verdict(text: Str, tags: Tags) -> Verdict { Condition.parse(text).judge(tags) }

fn problem(text: Str) -> Text {
  _ = Condition.parse(text) catch e { return e.message }
  "accepted"
}

test "the spec's condition" {
  condition = Condition.parse("\u{feff}epoch >= 2019\r\n  and instrument != 'DL-2'\n")
  expect condition.judge(tags("2019", "DL-3")) == :used
  expect condition.judge(tags("2019", "dl-2")) == :used
  expect condition.judge(tags("2019", "DL-2")) == :excluded
  expect condition.judge(tags("2018.99", "DL-3")) == :excluded
  expect condition.judge(tags("2019", none)) == :undecided
  expect condition.judge(tags("", "DL-3")) == :undecided
}

test "a blank tag doesn't matter if the rest settles it, whichever comes first" {
  blank = tags("2018", none)
  expect verdict("instrument = 'X' and epoch = 2019", blank) == :excluded
  expect verdict("epoch = 2019 and instrument = 'X'", blank) == :excluded
  expect verdict("instrument = 'X' or epoch = 2018", blank) == :used
  expect verdict("epoch = 2018 or instrument = 'X'", blank) == :used
}

test "a blank tag is never taken to differ from a value" {
  text = each("instrument != 'X'", "not instrument = 'X'", "instrument not in ('X', 'Y')")
  expect verdict(text, tags("2018", none)) == :undecided
}

test "null asks whether a tag is blank" {
  expect verdict("instrument = null", tags("2018", none)) == :used
  expect verdict("instrument = null", tags("2018", "X")) == :excluded
  expect verdict("instrument != null and instrument != 'X'", tags("2018", none)) == :excluded
}

test "each tag is read from its own column" {
  all = Tags { ..tags("2020.0", "DL-3"), observer: "Kim" }
  expect verdict("epoch in (2020) and instrument starts_with 'dl' and observer = 'Kim'", all)
    == :used
}

test "a mistake in the condition is refused" {
  advice = "isn't a tag: use epoch, instrument or observer, and put text in quotes"
  expect problem(each("true or epoc > 1", "epoc = null", "epoc in ()")) == "epoc {advice}"
  expect problem("observer = Kim") == "Kim {advice}"
  expect problem("^epoch = 1") == "^epoch {advice}"
  expect problem("epoch in ('2018', 2019)") == "can't compare epoch (a number) with text"
  expect problem("epoch > 2019-01-01") == "can't compare epoch (a number) with a date"
  expect problem("not observer") == "can't compare observer (text) with true or false"
  expect problem("epoch contains 19") == "contains is for text, and not for epoch (a number)"
  expect problem("observer.name = 'Kim'") == "observer can't be followed by a dot"
  expect problem("epoch >=") == "expected a name or a value at byte 8"
  expect problem(" \n") == "the filter is blank. To let every row through, write true"
}

table Word | text: Str {
  epoch    | "epoch"
  observer | "observer"
  number   | "2019"
  quoted   | "'Kim'"
  null     | "null"
  truth    | "true"
  date     | "2019-01-01"
}

test "any comparison is refused, or else decides a section that has all its tags" {
  (left, right) = (each(Word.all).text, each(Word.all).text)
  operator = each("=", "!=", "<", "like", "in")
  text = if operator == "in" { "{left} in ({right})" } else { "{left} {operator} {right}" }
  condition = Condition.parse(text) catch _ { return }
  expect condition.judge(Tags { ..tags("2019", "X"), observer: "Kim" }) != :undecided
}

test "deep nesting is refused, or else judged correctly" {
  depth = each(0..110)
  text = "(epoch = 1 or epoch != 2 and ".repeat(depth) + "observer = null" + ")".repeat(depth)
  condition = Condition.parse(text) catch e {
    expect depth > 90 and e.message.contains("nested")
    return
  }

  expect condition.judge(tags("2019", none)) == :used
}
