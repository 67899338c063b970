// Why a lookup only has to be tried on the different values that its tag has.
part of condition

// Whether the comparison is true when `field` gives each tag's value.
spec fn Lookup.is_true_given(self, field: fn(Name) -> Value?) -> Bool {
  filter = filters.compare(@tag.name, @comparison, :text(@text))
  filters.meaning(filter, field, (_, _) => none) == true
}

// Whether the comparison is true of a tag that has this value.
spec fn Lookup.accepts(self, value: Text) -> Bool { @is_true_given(_ => :text(value)) }

proof fn texts_stand_for_sections(lookup: Lookup, sections: [Section]) {
  claim if lookup.tag is not :epoch {
    lookup.is_true_of_any(sections)
      == any text in texts_of(lookup.tag, sections) { lookup.accepts(text) }
  }
}
