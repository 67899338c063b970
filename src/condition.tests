import decimal
import random
import ./drawn_conditions { Drawn, DrawnTags, Order, Search, names, patterns, years }

fn tags(epoch: Str, take instrument: Text?) -> Tags {
  Tags { epoch: decimal.Unbounded.read(epoch), instrument }
}

fn verdict(text: Str, tags: Tags) -> Verdict { Condition.parse(text).judge(tags) }

fn problem(text: Str) -> Text {
  _ = Condition.parse(text) catch e { return e.message }
  "accepted"
}

test "the spec's condition" {
  condition = Condition.parse("\u{feff}epoch >= 2019\r\n  and instrument != 'DL-2'\n")
  expect condition.judge(tags("2019", "DL-3")) == :used
  expect condition.judge(tags("2019", "dl-2")) == :used
  expect condition.judge(tags("2019", "DL-2")) == :excluded
  expect condition.judge(tags("2018.99", "DL-3")) == :excluded
  expect condition.judge(tags("2019", none)) == :undecided
  expect condition.judge(tags("", "DL-3")) == :undecided
}

test "a blank tag doesn't matter if the rest settles it, whichever comes first" {
  blank = tags("2018", none)
  expect verdict("instrument = 'X' and epoch = 2019", blank) == :excluded
  expect verdict("epoch = 2019 and instrument = 'X'", blank) == :excluded
  expect verdict("instrument = 'X' or epoch = 2018", blank) == :used
  expect verdict("epoch = 2018 or instrument = 'X'", blank) == :used
}

test "a blank tag is never taken to differ from a value" {
  text = each("instrument != 'X'", "not instrument = 'X'", "instrument not in ('X', 'Y')")
  expect verdict(text, tags("2018", none)) == :undecided
}

test "null asks whether a tag is blank" {
  expect verdict("instrument = null", tags("2018", none)) == :used
  expect verdict("instrument = null", tags("2018", "X")) == :excluded
  expect verdict("instrument != null and instrument != 'X'", tags("2018", none)) == :excluded
}

test "each tag is read from its own column" {
  all = Tags { ..tags("2020.0", "DL-3"), observer: "Kim" }
  expect verdict("epoch in (2020) and instrument starts_with 'dl' and observer = 'Kim'", all)
    == :used
}

test "a mistake in the condition is refused" {
  advice = "isn't a tag: use epoch, instrument or observer, and put text in quotes"
  expect problem(each("true or epoc > 1", "epoc = null", "epoc in ()")) == "epoc {advice}"
  expect problem("observer = Kim") == "Kim {advice}"
  expect problem("^epoch = 1") == "^epoch {advice}"
  expect problem("epoch in ('2018', 2019)") == "can't compare epoch (a number) with text"
  expect problem("epoch > 2019-01-01") == "can't compare epoch (a number) with a date"
  expect problem("not observer") == "can't compare observer (text) with true or false"
  expect problem("epoch contains 19") == "contains is for text, and not for epoch (a number)"
  expect problem("observer.name = 'Kim'") == "observer can't be followed by a dot"
  expect problem("epoch >=") == "expected a name or a value at byte 8"
  expect problem(" \n") == "the filter is blank. To let every row through, write true"
}

// Otherwise `instrument != 'DL-2 '` would choose every section that was measured with DL-2.
test "text is refused if a space or a control character keeps it from matching any tag" {
  template =
    each("instrument != 'X'", "'X' = observer", "observer not in ('Kim', 'X')", "observer like 'X'")
  for code in 0..0x10000 {
    c = Char.of(u32(code)) else continue
    if not c.is_space() and not c.is_unsafe_to_print() { continue }
    for text in ["{c}DL-2", "DL-2{c}"] {
      expect (code, problem(template.replace("X", text)).contains("no tag can")) == (code, true)
    }
  }

  expect problem("observer like 'Kim\n  Lee'").contains("no tag can")
  expect problem("observer = 'Kim Lee' or observer starts_with 'Kim '") == "accepted"
}

table Word | text: Str {
  epoch    | "epoch"
  observer | "observer"
  number   | "2019"
  quoted   | "'Kim'"
  null     | "null"
  truth    | "true"
  date     | "2019-01-01"
}

test "any comparison is refused, or else decides a section that has all its tags" {
  (left, right) = (each(Word.all).text, each(Word.all).text)
  operator = each("=", "!=", "<", "like", "in")
  text = if operator == "in" { "{left} in ({right})" } else { "{left} {operator} {right}" }
  condition = Condition.parse(text) catch _ { return }
  expect condition.judge(Tags { ..tags("2019", "X"), observer: "Kim" }) != :undecided
}

test "deep nesting is refused, or else judged correctly" {
  depth = each(0..110)
  text = "(epoch = 1 or epoch != 2 and ".repeat(depth) + "observer = null" + ")".repeat(depth)
  condition = Condition.parse(text) catch e {
    expect depth > 90 and e.message.contains("nested")
    return
  }

  expect condition.judge(tags("2019", none)) == :used
}

test "a deeply nested question about a blank tag is refused, or else decided" {
  (opening, closing) = each(("not not ", ""), ("not (false or not (true and ", "))"))
  (question, expected) = each(("observer = null", Verdict.used), ("observer != null", :excluded))
  (depth, is_negated) = (each(0..60), each(false, true))
  nested = opening.repeat(depth) + question + closing.repeat(depth)
  condition = Condition.parse(if is_negated { "not {nested} or false" } else { nested }) catch e {
    expect depth > 20 and e.message.contains("nested")
    return
  }

  actual = condition.judge(tags("2019", none))
  expect actual != :undecided and (actual == expected) != is_negated
}

fn expect_plain_meaning(drawn: Drawn, drawn_tags: DrawnTags) {
  expected: Verdict = match drawn.answer(drawn_tags) {
    :yes => :used
    :no => :excluded
    :unknown => :undecided
  }

  epoch = if drawn_tags.epoch is some(year) { decimal.Unbounded.read(year.text) } else { none }
  stored = Tags { epoch, instrument: drawn_tags.instrument, observer: drawn_tags.observer }
  text = drawn.text()
  expect (text, stored, verdict(text, stored)) == (text, stored, expected)
}

test "a drawn condition is true, false or undecided as a plain account says" (seed: u64) {
  var rng = random.new(seed)
  for _ in 0..20 {
    drawn = drawn_conditions.draw_condition(edit rng, 4)
    for _ in 0..10 {
      expect_plain_meaning(drawn, drawn_conditions.draw_tags(edit rng))
    }
  }
}

test "an epoch is compared by its value, with decimal places on either side" {
  order = each(Order.all)
  for epoch in years {
    recorded = DrawnTags { epoch, instrument: none, observer: none }
    for year in years {
      expect_plain_meaning(:numbers(:epoch, order, :year(year)), recorded)
      expect_plain_meaning(:numbers(:year(year), order, :epoch), recorded)
    }
  }
}

test "every comparison of text has its plain meaning" {
  recorded = DrawnTags { epoch: none, instrument: each(names), observer: none }
  for text in names + patterns {
    for order in Order.all {
      expect_plain_meaning(:words(:instrument, order, :quoted(text)), recorded)
    }

    for search in Search.all {
      expect_plain_meaning(:search(:instrument, false, search, :quoted(text)), recorded)
    }
  }
}

test "epochs that a float couldn't tell apart are different" {
  recorded = tags("2019.10000000000000000001", none)
  expect verdict("epoch <= 2019.1", recorded) == :excluded
  expect verdict("epoch <= 2019.10000000000000000001", recorded) == :used
}
