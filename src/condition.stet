// The saved condition, which chooses sections by their tags.
part proofs/condition

import filters { Comparison, Filter, Name, Operand, Value }
import ./mistakes { BadInput }
import ./spelling { is_printable }
import ./survey { Section, Tags }

pub type Verdict = used | excluded | undecided

pub type Condition { pub readonly text: Text, filter: Filter }

table Kind | noun: Str {
  number   | "a number"
  text     | "text"
  truth    | "true or false"
  date     | "a date"
}

pub table Tag | kind: Kind {
  epoch       | :number
  instrument  | :text
  observer    | :text
}

// A comparison that looks for quoted text in a tag, such as `instrument = 'DL-2'`.
pub data Lookup { tag: Tag, comparison: Comparison, text: Text }

pub fn Condition.parse(saved: Str) -> Condition {
  text = spelling.normalized(saved).trim()
  filter = filters.parse(text) catch e { fail BadInput { message: e.public_message() } }
  Condition { text, filter: prepared(filter) }
}

pub fn Condition.judge(self, tags: Tags) -> Verdict {
  claim (result is :used) == (@truth(tags) == true)
  claim (result is :undecided) == (@truth(tags) is none)

  match @truth(tags) {
    some(true) => :used
    some(false) => :excluded
    none => :undecided
  }
}

// Returns whether the condition is true of these tags. A tag that wasn't recorded is unknown, so
// the result is none unless the condition's other parts settle it.
pub fn Condition.truth(self, tags: Tags) -> Bool? {
  @filter.evaluate(name => value_of(tags, name), (name, _) => is_recorded(tags, name))
}

fn value_of(tags: Tags, name: Name) -> Value? {
  match try Tag.from_name(name.text) {
    :epoch => :decimal(try tags.epoch)
    :instrument => :text(try tags.instrument)
    :observer => :text(try tags.observer)
  }
}

fn is_recorded(tags: Tags, name: Name) -> Bool? { value_of(tags, name) is not none }

// Returns the condition's lookups that are true of no section, since their text may be mistyped.
pub fn Condition.unmatched(self, sections: [Section]) -> List<Lookup> {
  claim every lookup: Lookup {
    result.has(lookup) == (lookups_in(@filter).has(lookup) and not lookup.is_true_of_any(sections))
  }

  instruments = texts_of(:instrument, sections)
  observers = texts_of(:observer, sections)
  Set.of(lookups_in(@filter)).keys().filter(lookup => {
    proof texts_stand_for_sections(lookup, sections)
    match lookup.tag {
      :instrument => not lookup.matches_any(instruments)
      :observer => not lookup.matches_any(observers)
      :epoch => panic("an epoch can't be compared with text")
    }
  })
}

// Whether a condition that had only this comparison would use any of these sections.
spec fn Lookup.is_true_of_any(self, sections: [Section]) -> Bool {
  any section in sections { @is_true_given(name => value_of(section.tags, name)) }
}

// Many sections share a few values, and each only has to be tried once.
fn texts_of(tag: Tag, sections: [Section]) -> Set<Text> {
  claim every text in result {
    any section in sections { tag.text_in(section.tags) == text }
  }

  claim every section in sections {
    if tag.text_in(section.tags) is some(text) { result.has(text) }
  }

  var texts = Set<Text>()
  for section in sections {
    if tag.text_in(section.tags) is some(text) { texts.add(text) }
  }

  texts
}

fn Tag.text_in(self, tags: Tags) -> Str? {
  match self {
    :epoch => none
    :instrument => try tags.instrument
    :observer => try tags.observer
  }
}

// Returns them in the order that they're written. The parser has turned `!=` into `not` and `=`.
fn lookups_in(filter: Filter) -> List<Lookup> {
  match filter {
    :all_of(parts) | :any_of(parts) | :none_of(parts) => parts.flat_map(part => lookups_in(part))
    :compare(:field(name), comparison, :value(value)) => lookups_of(name, comparison, [value])
    :compare(:value(value), :equal, :field(name)) => lookups_of(name, :equal, [value])
    :one_of(:field(name), values) => lookups_of(name, :equal, values)
    else => []
  }
}

fn lookups_of(name: Name, comparison: Comparison, values: [Value]) -> List<Lookup> {
  if comparison is not :equal | :contains | :starts_with | :like { return [] }
  tag = Tag.from_name(name.text) else panic("a condition only names tags")
  values.filter_map(value => if value is :text(text) {
    Lookup { tag, comparison, text }
  } else {
    none
  })
}

fn Lookup.matches_any(self, values: Set<Text>) -> Bool {
  claim result == any value in values { @accepts(value) }

  if @comparison is :equal { return values.has(@text) }
  filter = filters.compare(@tag.name, @comparison, :text(@text))
  values.any(value => filter.evaluate(_ => :text(value), (_, _) => none) == true)
}

// Refuses a misspelled tag, or a comparison that no section could decide, so that a blank tag is
// the only reason to be undecided. It also turns `tag = null` into a question for `is_recorded`,
// since the tag's value would be unknown.
fn prepared(filter: Filter) -> Filter fails BadInput {
  match filter {
    :all_of(parts) => :all_of(parts.map(part => prepared(part)))
    :any_of(parts) => :any_of(parts.map(part => prepared(part)))
    :none_of(parts) => :none_of(parts.map(part => prepared(part)))
    :compare(left, comparison, right) => {
      check_comparable(left, comparison, right)
      filter
    }
    :one_of(operand, values) => {
      _ = kind_of(operand)  // The list may be empty.
      for value in values { check_comparable(operand, :equal, :value(value)) }
      filter
    }
    :is_null(:field(name)) => {
      _ = tag_named(name)
      :none_of([:exists(name, filters.everything())])
    }
    :is_null(:value(_)) => filter
    :exists(name, _) => fail BadInput { message: "{name.text} can't be followed by a dot" }
  }
}

fn check_comparable(left: Operand, comparison: Comparison, right: Operand) {
  kind = kind_of(left)
  if kind != kind_of(right) {
    fail BadInput { message: "can't compare {describe(left)} with {describe(right)}" }
  }

  if comparison is :contains | :starts_with | :like and kind is not :text {
    fail BadInput { message: "{comparison.name} is for text, and not for {describe(left)}" }
  }

  if left is :value(:text(text)) { check_quoted(text, comparison) }
  if right is :value(:text(text)) { check_quoted(text, comparison) }
}

// Refuses text such as 'DL-2 ', which looks like a tag but differs from every one.
fn check_quoted(text: Str, comparison: Comparison) {
  if not is_printable(text) {
    fail BadInput { message: "quoted text has a control character, which no tag can have" }
  }

  if comparison is :equal | :like and text.trim() != text {
    fail BadInput { message: "'{text}' starts or ends with a space, which no tag can" }
  }
}

fn describe(operand: Operand) -> Text {
  noun = kind_of(operand).noun
  if operand is :field(name) { "{name.text} ({noun})" } else { noun }
}

fn kind_of(operand: Operand) -> Kind {
  match operand {
    :field(name) => tag_named(name).kind
    :value(:int(_) | :float(_) | :decimal(_)) => :number
    :value(:text(_)) => :text
    :value(:bool(_)) => :truth
    :value(:date(_) | :time(_)) => :date
    :value(:null) => panic("the parser turns a comparison with null into is_null")
  }
}

fn tag_named(name: Name) -> Tag {
  if name.levels_up == 0 and Tag.from_name(name.text) is some(tag) { return tag }
  written = "^".repeat(name.levels_up) + name.text
  fail BadInput {
    message: "{written} isn't a tag: use epoch, instrument or observer, and put text in quotes",
  }
}
