part of scaling

proof fn dough_is_not_used(scaled: [Mix], sections: [Section]) {
  require sections.size > 0, has_distinct_names(sections), is_complete(sections)
  require needs.has_one_each(scaled, sections)
  claim weight_of(portions_in(scaled), :use, sections[0].name) == 0

  prove every portion in portions_in(scaled) {
    formula.any_lists(sections, portion.kind, portion.name)
  }
}
