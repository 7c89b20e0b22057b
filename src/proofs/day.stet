// Why a day's sums fit in an Int: its pieces and losses each come from a line of one file.
part of day

// In tenths of a gram.
const max_make = 100_000 * max_dough_weight.units
const max_all_pieces = max_input_bytes * max_make

spec fn has_small_loss(batch: Batch, orders: Orders) -> Bool {
  0 <= loss_of(batch) <= max_dough_weight.units
    and (batch.loss is none or orders.losses.has(batch.mix.name))
}

proof fn losses_fit(batches: [Batch], orders: Orders) {
  require is_each_made_once(batches), every batch in batches { has_small_loss(batch, orders) }
  claim all_losses(batches) <= max_input_bytes * max_dough_weight.units

  lossy = batches.filter(batch => batch.loss is not none)
  prove all_losses(batches) <= lossy.size * max_dough_weight.units
  pigeonhole(lossy, batch => batch.mix.name, orders.losses.keys())
}
