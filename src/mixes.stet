// What to weigh for one mix of a given weight (R2), and for each of its batches (R10).
part proofs/mixes

import ./amounts { BatchCount, Grams }
import ./formula { Section }
import ./shares
import ./syntax { Kind }

pub data Portion { kind: Kind, name: Text, weight: Grams }

pub type Mix {
  pub readonly name: Text,
  pub readonly weight: Grams,
  pub readonly portions: List<Portion>,

  // The part of the weight that a `loss` line adds, or none if there's no such line.
  pub readonly loss: Grams? = none,
}
  // What's weighed for a mix adds up to the mix's weight.
  claim @portions.sum(portion => portion.weight) == @weight

  // Nobody is told to weigh less than nothing.
  claim every portion in @portions { portion.weight >= 0 }

pub spec fn matches(portion: Portion, kind: Kind, name: Text) -> Bool {
  portion.kind == kind and portion.name == name
}

// In tenths of a gram.
pub spec fn weight_of(portions: [Portion], kind: Kind, name: Text) -> Int {
  portions.sum(portion => if matches(portion, kind, name) { portion.weight.units } else { 0 })
}

// In tenths of a gram.
pub spec fn weight_without_uses(portions: [Portion]) -> Int {
  portions.sum(portion => if portion.kind == :use { 0 } else { portion.weight.units })
}

pub spec fn portions_in(mixes: [Mix]) -> [Portion] { mixes.flat_map(mix => mix.portions) }

// R2: the mix has a portion for each of the section's items, in order, and its weight is split
// among them by their own percentages.
pub spec fn is_mix_of(mix: Mix, section: Section) -> Bool {
  mix.name == section.name
    and mix.portions.size == section.items.size
    and (every i, item in section.items {
      mix.portions[i].kind == item.kind and mix.portions[i].name == item.name
    })
    and shares.is_split(
      mix.portions.map(portion => portion.weight.units),
      mix.weight.units,
      section.items.map(item => item.percent.units),
    )
}

// Splits a section's weight among its items, in tenths of a gram (R2).
pub fn weigh(section: Section, weight: Grams, loss: Grams?) -> Mix {
  proved require weight >= 0, section.items.size > 0
  claim result.weight == weight and result.loss == loss and is_mix_of(result, section)

  tenths = shares.split(weight.units, section.items.map(item => item.percent.units))
  var portions = List<Portion>()
  for index, item in section.items {
    portions.push(Portion { kind: item.kind, name: item.name, weight: Grams.units(tenths[index]) })
  }

  prove portions.map(portion => portion.weight.units) == tenths
  Mix { name: section.name, weight, portions, loss }
}

// R10: the batch has each of the mix's items in order, with its own part of that item's weight.
pub spec fn is_batch_of(batch: Mix, mix: Mix, count: Int, number: Int) -> Bool {
  1 <= number <= count
    and batch.portions.size == mix.portions.size
    and every i, whole in mix.portions {
      matches(batch.portions[i], whole.kind, whole.name)
        and batch.portions[i].weight.units
          == shares.equal_parts(whole.weight.units, count)[number - 1]
    }
}

// What to weigh for one of a mix's batches, which are numbered from 1 (R10). Only one is worked out
// at a time, since together they can be a hundred times the size of the mix.
pub fn batch_of(mix: Mix, count: BatchCount, number: Int) -> Mix {
  proved require 1 <= number <= count
  claim never panics
  claim is_batch_of(result, mix, count, number)

  // No batch is short of an item, or over, by as much as a tenth of a gram.
  claim every i, whole in mix.portions {
    -count < result.portions[i].weight.units * count - whole.weight.units < count
  }

  portions = mix.portions.map(portion => Portion {
    ..portion,
    weight: Grams.units(shares.equal_part(portion.weight.units, count, number - 1)),
  })

  prove every i, portion in portions { 0 <= portion.weight <= mix.portions[i].weight }
  prove portions.sum(portion => portion.weight.units) <= mix.weight.units
  Mix {
    name: mix.name,
    weight: Grams.units(portions.sum(portion => portion.weight.units)),
    portions,
  }
}

// Weighing every batch takes just what the whole mix does, of each item and in all.
pub proof fn batches_add_up(mix: Mix, count: BatchCount, batches: [Mix]) {
  require batches.size == count, every i, batch in batches { is_batch_of(batch, mix, count, i + 1) }

  claim every i, whole in mix.portions {
    batches.sum(batch => batch.portions[i].weight.units) == whole.weight.units
  }

  claim batches.sum(batch => batch.weight.units) == mix.weight.units

  // Each item's weights in the batches are an equal split, and a split adds up.
  prove every i, whole in mix.portions {
    batches.map(batch => batch.portions[i].weight.units)
      == shares.equal_parts(whole.weight.units, count)
  }

  first_items_add_up(mix, batches, mix.portions.size)
}
