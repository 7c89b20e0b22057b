part of day

// A day's sums fit in an Int, since its pieces and losses each come from a line of one file. These
// are in tenths of a gram.
const max_make = 100_000 * max_dough_weight.units
const max_all_pieces = max_input_bytes * max_make

spec fn has_small_loss(made: MadeMix, orders: Orders) -> Bool {
  0 <= loss_of(made) <= max_dough_weight.units
    and (made.loss is none or orders.losses.has(made.mix.name))
}

proof fn losses_fit(made_mixes: [MadeMix], orders: Orders) {
  require is_each_made_once(made_mixes), every made in made_mixes { has_small_loss(made, orders) }
  claim all_losses(made_mixes) <= max_input_bytes * max_dough_weight.units

  lossy = made_mixes.filter(made => made.loss is not none)
  prove all_losses(made_mixes) <= lossy.size * max_dough_weight.units
  pigeonhole(lossy, made => made.mix.name, orders.losses.keys())
}

proof fn mixes_add_nothing_used(made_mixes: [MadeMix], sections: [Section]) {
  require adds_nothing_used(sections)
  require every made in made_mixes {
    any section in sections { is_mix_of(made.mix, section) }
  }

  claim adds_no_used_mix(made_mixes)

  prove every portion in portions_of(made_mixes) {
    formula.any_lists(sections, portion.kind, portion.name)
  }
}
