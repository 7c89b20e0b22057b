part of day

// A day's sums fit in an Int, since its pieces and losses each come from a line of one file. These
// are in tenths of a gram.
const max_make = 100_000 * max_dough_weight.units
const max_all_pieces = max_input_bytes * max_make

proof fn mixes_add_nothing_used(made_mixes: [Mix], sections: [Section]) {
  require adds_nothing_used(sections)
  require follow_recipes(made_mixes, sections)
  claim adds_no_used_mix(made_mixes)

  prove every portion in portions_in(made_mixes) {
    formula.any_lists(sections, portion.kind, portion.name)
  }
}
