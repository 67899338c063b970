// Draws conditions and tags, and says what they mean in the words of README.md and NOTES.md. It
// shares nothing with the program or with `filters`.
import random { Rng }
import ./draws { pick }

// They're in this order so that `and` is the least of its sides, and `or` is the greatest.
pub type Answer = no | unknown | yes

// A number's spelling, and its value in thousandths.
pub data Year { text: Text, thousandths: Int }
pub data DrawnTags { epoch: Year?, instrument: Text?, observer: Text? }

pub type Number = epoch | year(Year)
pub type Word = instrument | observer | quoted(Text)

pub table Order | text: Str {
  equal         | "="
  unequal       | "!="
  less          | "<"
  at_most       | "<="
  greater       | ">"
  at_least      | ">="
}

pub type Search = contains | starts_with | like
pub type TagName = epoch | instrument | observer

// A Bool negates its case, as in `not in`, `not like` and `!= null`.
pub type Drawn =
  | constant(Bool)
  | numbers(Number, Order, Number)
  | words(Word, Order, Word)
  | search(Word, Bool, Search, Word)
  | number_in(Number, Bool, List<Year>)
  | word_in(Word, Bool, List<Text>)
  | blank(TagName, Bool)
  | opposite(Drawn)
  | both(Drawn, Drawn)
  | either(Drawn, Drawn)

// Some are equal but spelled differently, and some would be out of order as text.
pub const years: List<Year> = [
  Year { text: "-1.5", thousandths: -1_500 },
  Year { text: "0", thousandths: 0 },
  Year { text: "999", thousandths: 999_000 },
  Year { text: "2018.999", thousandths: 2_018_999 },
  Year { text: "2019", thousandths: 2_019_000 },
  Year { text: "2019.0", thousandths: 2_019_000 },
  Year { text: "2019.05", thousandths: 2_019_050 },
  Year { text: "2019.25", thousandths: 2_019_250 },
  Year { text: "2019.5", thousandths: 2_019_500 },
  Year { text: "2019.500", thousandths: 2_019_500 },
  Year { text: "2.0195e3", thousandths: 2_019_500 },
  Year { text: "2020", thousandths: 2_020_000 },
]

pub const names: List<Text> = ["DL-2", "dl-2", "DL-20", "DL_2", "Kim", "O'Kim", "Éa", "éa", "null"]
pub const patterns: List<Text> = ["", "%", "dl", "L-2", "DL_2", "d%0", "%kim", "_A", "é%", "%-_"]

pub fn draw_tags(edit rng: Rng) -> DrawnTags {
  DrawnTags {
    epoch: if rng.chance(0.25) { none } else { pick(edit rng, years) },
    instrument: if rng.chance(0.25) { none } else { pick(edit rng, names) },
    observer: if rng.chance(0.25) { none } else { pick(edit rng, names) },
  }
}

fn draw_number(edit rng: Rng, tag_chance: F64) -> Number {
  if rng.chance(tag_chance) { :epoch } else { :year(pick(edit rng, years)) }
}

fn draw_word(edit rng: Rng, tag_chance: F64) -> Word {
  if not rng.chance(tag_chance) { return :quoted(pick(edit rng, names + patterns)) }
  if rng.chance(0.5) { :instrument } else { :observer }
}

// A tag is usually on the left of a comparison, but can be on either side, both or neither.
pub fn draw_condition(edit rng: Rng, depth: Int) -> Drawn {
  if depth > 0 and rng.chance(0.75) {
    first = draw_condition(edit rng, depth - 1)
    return match rng.below(5) {
      0 => :opposite(first)
      1 | 2 => :both(first, draw_condition(edit rng, depth - 1))
      else => :either(first, draw_condition(edit rng, depth - 1))
    }
  }

  (number, word) = (draw_number(edit rng, 0.8), draw_word(edit rng, 0.8))
  (order, is_negated, count) = (pick(edit rng, Order.all), rng.chance(0.4), rng.below(4))
  match rng.below(12) {
    0 => :constant(is_negated)
    1..=3 => :numbers(number, order, draw_number(edit rng, 0.2))
    4 | 5 => :words(word, order, draw_word(edit rng, 0.2))
    6..=8 => :search(word, is_negated, pick(edit rng, Search.all), draw_word(edit rng, 0.2))
    9 => :number_in(number, is_negated, rng.sample(years, count))
    10 => :word_in(word, is_negated, rng.sample(names, count))
    else => :blank(pick(edit rng, TagName.all), is_negated)
  }
}

// Writes only the parentheses that are needed if `not` binds tightest, and then `and`.
pub fn Drawn.text(self) -> Text {
  match self {
    :constant(value) => "{value}"
    :numbers(left, order, right) => "{left.text()} {order.text} {right.text()}"
    :words(left, order, right) => "{left.text()} {order.text} {right.text()}"
    :search(left, is_negated, search, right) =>
      "{left.text()} {negation(is_negated)}{search.name} {right.text()}"
    :number_in(left, is_negated, list) =>
      "{left.text()} {negation(is_negated)}in ({list.map(year => year.text).join(", ")})"
    :word_in(left, is_negated, list) =>
      "{left.text()} {negation(is_negated)}in ({list.map(name => quote(name)).join(", ")})"
    :blank(tag, is_negated) => "{tag.name} {if is_negated { "!=" } else { "=" }} null"
    :opposite(inner) => "not {inner.wrapped(inner is :both(_, _) | :either(_, _))}"
    :both(a, b) => "{a.wrapped(a is :either(_, _))} and {b.wrapped(b is :either(_, _))}"
    :either(a, b) => "{a.text()} or {b.text()}"
  }
}

fn Drawn.wrapped(self, is_needed: Bool) -> Text {
  if is_needed { "({@text()})" } else { @text() }
}

fn Number.text(self) -> Text {
  if self is :year(year) { year.text } else { "epoch" }
}

fn Word.text(self) -> Text {
  match self {
    :instrument => "instrument"
    :observer => "observer"
    :quoted(text) => quote(text)
  }
}

fn negation(is_negated: Bool) -> Str {
  if is_negated { "not " } else { "" }
}

fn quote(text: Str) -> Text { "'{text.replace("'", "\\'")}'" }

pub fn Drawn.answer(self, tags: DrawnTags) -> Answer {
  match self {
    :opposite(inner) => Answer.all[2 - Int(inner.answer(tags))]
    :both(a, b) => Answer.all[min(Int(a.answer(tags)), Int(b.answer(tags)))]
    :either(a, b) => Answer.all[max(Int(a.answer(tags)), Int(b.answer(tags)))]
    else => if (@holds(tags) else return :unknown) { :yes } else { :no }
  }
}

// Answers a single comparison, or returns none if it needs a tag that's blank.
fn Drawn.holds(self, tags: DrawnTags) -> Bool? {
  match self {
    :constant(value) => value
    :numbers(left, order, right) => order.holds(try left.value(tags), try right.value(tags))
    :words(left, order, right) => order.holds(try left.value(tags), try right.value(tags))
    :search(left, is_negated, search, right) =>
      search.finds(try left.value(tags), try right.value(tags)) != is_negated
    :number_in(left, is_negated, list) =>
      list.map(year => year.thousandths).has(try left.value(tags)) != is_negated
    :word_in(left, is_negated, list) => list.has(try left.value(tags)) != is_negated
    :blank(:epoch, is_negated) => (tags.epoch is none) != is_negated
    :blank(:instrument, is_negated) => (tags.instrument is none) != is_negated
    :blank(:observer, is_negated) => (tags.observer is none) != is_negated
    :opposite(_) | :both(_, _) | :either(_, _) => panic("this isn't a single comparison")
  }
}

fn Number.value(self, tags: DrawnTags) -> Int? {
  if self is :year(year) { year.thousandths } else { tags.epoch?.thousandths }
}

fn Word.value(self, tags: DrawnTags) -> Text? {
  match self {
    :instrument => tags.instrument
    :observer => tags.observer
    :quoted(text) => text
  }
}

fn Order.holds<T: Ordered + Equal>(self, left: T, right: T) -> Bool {
  match self {
    :equal => left == right
    :unequal => left != right
    :less => left < right
    :at_most => left <= right
    :greater => left > right
    :at_least => left >= right
  }
}

fn Search.finds(self, text: Str, sought: Str) -> Bool {
  (whole, part) = (text.lower_ascii(), sought.lower_ascii())
  match self {
    :contains => whole.contains(part)
    :starts_with => whole.starts_with(part)
    :like => fits(whole.char_list(), part.char_list())
  }
}

// In the pattern, `%` stands for any run of characters, and `_` for one.
fn fits(text: [Char], pattern: [Char]) -> Bool {
  first = pattern.first() else return text.is_empty()
  if first == '%' {
    return fits(text, pattern[1..]) or (text.size > 0 and fits(text[1..], pattern))
  }

  text.size > 0 and (first == '_' or first == text[0]) and fits(text[1..], pattern[1..])
}

// Returns each comparison that the report should warn of, for sections that have these tags.
pub fn Drawn.warnings(self, sections: [DrawnTags]) -> List<Text> {
  var shown = List<Text>()
  for question in @questions() {
    if not sections.any(tags => question.answer(tags) is :yes) {
      shown.push_unique(question.text().replace("\\'", "'"))
    }
  }

  shown
}

// Returns the comparisons that could get a warning, as it would show them.
fn Drawn.questions(self) -> List<Drawn> {
  match self {
    :opposite(inner) => inner.questions()
    :both(a, b) | :either(a, b) => a.questions() + b.questions()
    :words(tag, :equal | :unequal, :quoted(text)) if tag.is_tag() => [tag.equals(text)]
    :words(:quoted(text), :equal | :unequal, tag) if tag.is_tag() => [tag.equals(text)]
    :word_in(tag, _, list) if tag.is_tag() => list.map(text => tag.equals(text))
    :search(tag, _, search, :quoted(text)) if tag.is_tag() => [
      :search(tag, false, search, :quoted(text)),
    ]
    else => []
  }
}

fn Word.is_tag(self) -> Bool { self is :instrument | :observer }

fn Word.equals(self, text: Str) -> Drawn { :words(self, :equal, :quoted(text)) }
