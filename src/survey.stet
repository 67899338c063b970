// A survey's marks and benchmarks, and every section that was observed between them.
import decimal
import idmap { Groups, Id, IdMap, NamedIdMap }

// Meters, to a tenth of a millimeter.
pub type Meters = Decimal(4)

// Meters, to a hundredth of a millimeter. That's one more place than the observations have.
pub type FineMeters = Decimal(5)

pub fn fine(meters: Meters) -> FineMeters { FineMeters.units(meters.units * 10) }

// A height or a height difference. Nothing on Earth comes near these bounds, which keep every sum
// exact.
pub type Height = Meters where -100_000 <= it <= 100_000

pub type Kilometers = Decimal(6)
pub type Length = Kilometers where 0 < it <= 100_000

// A benchmark is a mark that has a fixed height.
pub data Mark { fixed_height: Height? = none }

// A tag is none if it wasn't recorded.
pub data Tags { epoch: decimal.Unbounded? = none, instrument: Text? = none, observer: Text? = none }

// `difference` is the height of the section's end minus the height of its start.
pub data Section { difference: Height, length: Length, tags: Tags = Tags {} }

pub type Refusal =
  | repeated_mark(Text)
  | repeated_benchmark(Text)
  | repeated_section(Text)
  | shared_former_name(Text)
  | reused_name(Text)
  | unknown_mark(Text)
  | same_ends(Text)

Refusal is Shown {
  fn text(self) -> Text {
    match self {
      :repeated_mark(name) => "the mark {name} is listed twice"
      :repeated_benchmark(name) => "the benchmark {name} is listed twice"
      :repeated_section(name) => "the section {name} is listed twice"
      :shared_former_name(name) => "the former name {name} is given to two marks"
      :reused_name(name) => "{name} is one mark's present name and another's former name"
      :unknown_mark(name) => "there's no mark called {name}"
      :same_ends(name) => "the section starts and ends at {name}"
    }
  }
}

// Nothing is ever removed, so a mark's or a section's position is the order in which it was added.
pub type Survey {
  pub readonly marks: NamedIdMap<Text, Mark> = NamedIdMap.new(),
  pub readonly sections: NamedIdMap<Text, Section> = NamedIdMap.new(),
  former_names: Map<Text, Id<Mark>> = Map(),
  starts: Groups<Mark, Section> = Groups.new(),
  ends: Groups<Mark, Section> = Groups.new(),
}
  // No section refers to a mark that doesn't exist.
  claim @starts.joins(@marks.by_id, @sections.by_id)
  claim @ends.joins(@marks.by_id, @sections.by_id)

  // A former name stands for a mark that exists, and isn't any mark's present name.
  claim every name: Text {
    if @former_names.get(name) is some(id) { @marks.has(id) and @marks.find(name) is none }
  }

  // Every section has both of its ends, and they're different marks.
  claim every id: Id<Section> {
    if @sections.has(id) {
      @starts.owner_of(id) is some(start) and @ends.owner_of(id) is some(end) and start != end
    }
  }

pub fn Survey.new() -> Survey { Survey {} }

pub fn Survey.add_mark(edit self, name: Str) {
  claim succeeds == ((old self).mark_called(name) is none)
  claim if succeeds {
    @marks.by_id.values == old @marks.by_id.values + [Mark {}]
      and @mark_called(name) == old @marks.by_id.size()
      and @mark_now_called(name) == old @marks.by_id.size()
  }

  claim every other: Text {
    other == name
      or (@mark_called(other) == (old self).mark_called(other)
        and @mark_now_called(other) == (old self).mark_now_called(other))
  }

  claim identical(@sections, old @sections) and @keeps_ends(old self)

  if @former_names.has(name) { fail Refusal.reused_name(name) }
  _ = @marks.add(name, Mark {}) else fail Refusal.repeated_mark(name)
}

// Lets `former` stand for the mark called `name`. It may do so already.
pub fn Survey.add_former_name(edit self, name: Str, former: Str) {
  claim succeeds
    == ((old self).mark_called(name) is some(mark)
      and ((old self).mark_called(former) is none or (old self).mark_called(former) == mark))
  claim if succeeds { @mark_called(former) == (old self).mark_called(name) }

  // No name is ever taken from the mark that has it, and no mark is added or renamed.
  claim every other: Text {
    (other == former and (old self).mark_called(former) is none)
      or @mark_called(other) == (old self).mark_called(other)
  }

  claim identical(@marks, old @marks)
  claim identical(@sections, old @sections) and @keeps_ends(old self)

  mark = @find_mark(name)
  if @id_called(former) is some(owner) {
    if owner == mark { return }
    if @former_names.has(former) { fail Refusal.shared_former_name(former) }
    fail Refusal.reused_name(former)
  }

  @former_names[former] = mark
}

pub fn Survey.add_benchmark(edit self, name: Str, height: Height) {
  claim succeeds == (old self).accepts_benchmark(name)
  claim if succeeds { @adds_benchmark(old self, name, height) }

  id = @find_mark(name)
  if @marks.at(id).fixed_height is not none { fail Refusal.repeated_benchmark(@marks.name_of(id)) }
  @marks.at(id).fixed_height = height
}

pub fn Survey.add_section(edit self, name: Str, from: Str, to: Str, take section: Section) {
  claim succeeds == (old self).accepts_section(name, from, to)
  claim if succeeds { @adds_section(old self, name, from, to, old section) }

  start = @find_mark(from)
  end = @find_mark(to)
  if start == end { fail Refusal.same_ends(@marks.name_of(start)) }
  id = @sections.add(name, section) else fail Refusal.repeated_section(name)
  @starts.put(start, id)
  @ends.put(end, id)
}

// Returns the position of the mark that has this name, as its present name or a former one.
pub spec fn Survey.mark_called(self, name: Str) -> Size? {
  if @former_names.get(name) is some(id) { return @marks.by_id.position_of(id) }
  @mark_now_called(name)
}

// Returns the position of the mark that has this as its present name.
pub spec fn Survey.mark_now_called(self, name: Str) -> Size? {
  @marks.by_id.position_of(try @marks.find(name))
}

// Whether there's a mark with this name, and it isn't a benchmark yet.
pub spec fn Survey.accepts_benchmark(self, name: Str) -> Bool {
  @mark_called(name) is some(mark)
    and mark < @marks.by_id.size()
    and @marks.by_id.values[mark].fixed_height is none
}

// Whether the section's name is new, and its ends are two different marks that exist.
pub spec fn Survey.accepts_section(self, name: Str, from: Str, to: Str) -> Bool {
  @sections.find(name) is none
    and @mark_called(from) is some(start)
    and @mark_called(to) is some(end)
    and start != end
}

// Whether the only change since `before` is one more mark, for which just these names stand.
pub spec fn Survey.adds_mark(self, before: Survey, name: Str, former_names: [Str]) -> Bool {
  added = before.marks.by_id.size()
  @marks.by_id.values == before.marks.by_id.values + [Mark {}]
    and (every other: Text {
      is_given = other == name or former_names.has(other)
      @mark_called(other) == if is_given { added } else { before.mark_called(other) }
    })
    and (every other: Text {
      @mark_now_called(other) == if other == name { added } else { before.mark_now_called(other) }
    })
    and identical(@sections, before.sections)
    and @keeps_ends(before)
}

// Whether the only change since `before` is that the mark with this name has this height.
pub spec fn Survey.adds_benchmark(self, before: Survey, name: Str, height: Height) -> Bool {
  @mark_called(name) is some(mark)
    and mark < before.marks.by_id.size()
    and @marks.by_id.values
      == before.marks.by_id.values.with_item_at(mark, Mark { fixed_height: height })
    and (every other: Text { @mark_called(other) == before.mark_called(other) })
    and (every other: Text { @mark_now_called(other) == before.mark_now_called(other) })
    and identical(@sections, before.sections)
    and @keeps_ends(before)
}

// Whether the only change since `before` is one more section, which has this name and starts at the
// mark called `from` and ends at the one called `to`.
pub spec fn Survey.adds_section(
  self,
  before: Survey,
  name: Str,
  from: Str,
  to: Str,
  section: Section,
) -> Bool {
  added = before.sections.by_id.size()
  @sections.by_id.values == before.sections.by_id.values + [section]
    and @section_name(added) == name
    and @mark_called(from) is some(start)
    and @mark_called(to) is some(end)
    and @joins(added, start, end)
    and (every earlier in 0..added { @section_name(earlier) == before.section_name(earlier) })
    and identical(@marks, before.marks)
    and identical(@former_names, before.former_names)
    and @keeps_ends(before)
}

// Whether each section that was there before still runs between the same marks, the same way.
pub spec fn Survey.keeps_ends(self, before: Survey) -> Bool {
  every section: Size {
    every from: Size {
      every to: Size {
        if before.joins(section, from, to) { @joins(section, from, to) }
      }
    }
  }
}

fn Survey.id_called(self, name: Str) -> Id<Mark>? { @marks.find(name) else @former_names.get(name) }

fn Survey.find_mark(self, name: Str) -> Id<Mark> {
  @id_called(name) else fail Refusal.unknown_mark(name)
}

// Returns a mark's present name.
pub fn Survey.mark_name(self, mark: Size) -> Str {
  claim every name: Text {
    if @mark_now_called(name) == mark { result == name }
  }

  @marks.name_of(@marks.by_id.id_at(mark))
}

pub fn Survey.section_name(self, section: Size) -> Str {
  @sections.name_of(@sections.by_id.id_at(section))
}

// Returns the positions of the marks at which a section starts and ends.
pub fn Survey.ends_of(self, section: Size) -> (Size, Size) {
  claim result.0 < @marks.by_id.size() and result.1 < @marks.by_id.size()
  claim @joins(section, result.0, result.1) and result.0 != result.1

  id = @sections.by_id.id_at(section)
  start = @starts.owner_of(id) else panic("add_section links every section to its start")
  end = @ends.owner_of(id) else panic("add_section links every section to its end")
  (@marks.by_id.position_of(start), @marks.by_id.position_of(end))
}

// Whether the section at this position runs between the marks at these positions.
pub spec fn Survey.joins(self, section: Size, from: Size, to: Size) -> Bool {
  marks = @marks.by_id
  section < @sections.by_id.size()
    and @starts.owner_of(@sections.by_id.id_at(section)) is some(start)
    and @ends.owner_of(@sections.by_id.id_at(section)) is some(end)
    and marks.has(start)
    and marks.position_of(start) == from
    and marks.has(end)
    and marks.position_of(end) == to
}
