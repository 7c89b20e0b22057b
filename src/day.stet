// Works out what to mix for a day's orders (R8 and R9), and all that goes into it.
import ./amounts { Grams, ItemPercent, max_dough_weight }
import ./book { Book }
import ./failures { Failure }
import ./formula { Section }
import ./ingredients
import ./mixes { Mix, Portion }
import ./orders { Make, Orders }

// A mix that's made. Its weight includes the loss, which is none if it has no `loss` line.
pub data Batch { mix: Mix, loss: Grams? }

// A row for each ingredient, with the flours first, and the sum of those rows.
pub data Totals { rows: List<Portion>, weight: Grams }

fn pieces_by_name(makes: [Make]) -> Map<Text, Grams> {
  var weights = Map<Text, Grams>()
  for make in makes {
    weights.get_or_insert(make.name, 0) += Grams.units(make.count * make.piece_weight.units)
  }

  weights
}

fn loss_on(need: Grams, percent: ItemPercent) -> Grams {
  Grams.units((need.units * percent.units).ceil_div(100_000))
}

fn weigh_batch(section: Section, need: Grams, loss_percent: ItemPercent?) -> Batch {
  // This comes first, since the loss on a far larger need could overflow.
  if need > max_dough_weight { fail Failure.too_heavy }

  loss = loss_percent.map(percent => loss_on(need, percent))
  weight = need + (loss else 0)
  if weight > max_dough_weight { fail Failure.too_heavy }

  Batch { mix: mixes.weigh(section, weight), loss }
}

// Gives a batch for each mix that's made, in the book's order. A `use` only names a section further
// down, so each section's need is complete by the time that it's reached.
pub fn plan(book: Book, orders: Orders) -> List<Batch> {
  // This only holds the mixes that are to be made, and haven't been weighed yet.
  var needed = pieces_by_name(orders.makes), batches = List<Batch>()
  for section in book.sections {
    need = needed.swap_remove(section.name) else continue
    batch = weigh_batch(section, need, orders.losses.get(section.name))
    mixes.add_uses(edit needed, batch.mix)
    batches.push(batch)
  }

  batches
}

pub fn add_up(batches: [Batch]) -> Totals {
  merged = ingredients.merge(batches.flat_map(batch => batch.mix.portions))
  rows = merged.filter(row => row.kind == :flour) + merged.filter(row => row.kind == :add)
  Totals { rows, weight: Grams.units(rows.sum(row => row.weight.units)) }
}
