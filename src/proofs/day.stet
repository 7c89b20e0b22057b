part of day

// A day's sums fit in an Int, since its pieces and losses each come from a line of one file. These
// are in tenths of a gram.
const max_make = 100_000 * max_dough_weight.units
const max_all_pieces = max_input_bytes * max_make

spec fn has_small_loss(mix: Mix, orders: Orders) -> Bool {
  0 <= loss_of(mix) <= max_dough_weight.units and (mix.loss is none or orders.losses.has(mix.name))
}

proof fn losses_fit(made_mixes: [Mix], orders: Orders) {
  require is_each_made_once(made_mixes), every mix in made_mixes { has_small_loss(mix, orders) }
  claim all_losses(made_mixes) <= max_input_bytes * max_dough_weight.units

  lossy = made_mixes.filter(mix => mix.loss is not none)
  prove all_losses(made_mixes) <= lossy.size * max_dough_weight.units
  pigeonhole(lossy, mix => mix.name, orders.losses.keys())
}

proof fn mixes_add_nothing_used(made_mixes: [Mix], sections: [Section]) {
  require adds_nothing_used(sections)
  require every mix in made_mixes {
    any section in sections { is_mix_of(mix, section) }
  }

  claim adds_no_used_mix(made_mixes)

  prove every portion in portions_in(made_mixes) {
    formula.any_lists(sections, portion.kind, portion.name)
  }
}
