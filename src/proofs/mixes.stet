part of mixes

spec fn weight_of_first(mix: Mix, size: Int) -> Int {
  if 0 <= size <= mix.portions.size {
    mix.portions[..size].sum(portion => portion.weight.units)
  } else {
    0
  }
}

// If the batches add up item by item, then so do their first `size` items together.
proof fn first_items_add_up(mix: Mix, batches: [Mix], size: Int) {
  require 0 <= size <= mix.portions.size,
    every batch in batches { batch.portions.size == mix.portions.size }
  require every i, whole in mix.portions {
    batches.sum(batch => batch.portions[i].weight.units) == whole.weight.units
  }

  claim batches.sum(batch => weight_of_first(batch, size)) == weight_of_first(mix, size)

  if size > 0 { first_items_add_up(mix, batches, size - 1) }
}
