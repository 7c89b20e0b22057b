// Scales a formula to a dough weight, which gives what to weigh for each mix.
part proofs/mixes

import ./amounts { BatchCount, DoughWeight, Grams }
import ./formula { Formula, Section, any_lists }
import ./shares
import ./syntax { Kind }

pub data Portion { kind: Kind, name: Text, weight: Grams }

pub type Mix {
  pub readonly name: Text,
  pub readonly weight: Grams,
  pub readonly portions: List<Portion>,

  // The part of the weight that a `loss` line adds, or none if there's no such line.
  pub readonly loss: Grams? = none,
}
  // What's weighed for a mix adds up to the mix's weight.
  claim @portions.sum(portion => portion.weight) == @weight

  // Nobody is told to weigh less than nothing.
  claim every portion in @portions { portion.weight >= 0 }

pub spec fn matches(portion: Portion, kind: Kind, name: Text) -> Bool {
  portion.kind == kind and portion.name == name
}

// In tenths of a gram.
pub spec fn weight_of(portions: [Portion], kind: Kind, name: Text) -> Int {
  portions.sum(portion => if matches(portion, kind, name) { portion.weight.units } else { 0 })
}

// In tenths of a gram.
pub spec fn weight_without_uses(portions: [Portion]) -> Int {
  portions.sum(portion => if portion.kind == :use { 0 } else { portion.weight.units })
}

pub spec fn portions_in(mixes: [Mix]) -> [Portion] { mixes.flat_map(mix => mix.portions) }

// R2: the mix has a portion for each of the section's items, in order, and its weight is split
// among them by their own percentages.
pub spec fn is_mix_of(mix: Mix, section: Section) -> Bool {
  mix.name == section.name
    and mix.portions.size == section.items.size
    and (every i, item in section.items {
      mix.portions[i].kind == item.kind and mix.portions[i].name == item.name
    })
    and shares.is_split(
      mix.portions.map(portion => portion.weight.units),
      mix.weight.units,
      section.items.map(item => item.percent.units),
    )
}

// Splits a section's weight among its items, in tenths of a gram (R2).
pub fn weigh(section: Section, weight: Grams, loss: Grams?) -> Mix {
  proved require weight >= 0, section.items.size > 0
  claim result.weight == weight and result.loss == loss and is_mix_of(result, section)

  tenths = shares.split(weight.units, section.items.map(item => item.percent.units))
  var portions = List<Portion>()
  for index, item in section.items {
    portions.push(Portion { kind: item.kind, name: item.name, weight: Grams.units(tenths[index]) })
  }

  prove portions.map(portion => portion.weight.units) == tenths
  Mix { name: section.name, weight, portions, loss }
}

// R10: the batch has each of the mix's items in order, with its own part of that item's weight.
pub spec fn is_batch_of(batch: Mix, mix: Mix, count: Int, number: Int) -> Bool {
  1 <= number <= count
    and batch.portions.size == mix.portions.size
    and every i, whole in mix.portions {
      matches(batch.portions[i], whole.kind, whole.name)
        and batch.portions[i].weight.units
          == shares.equal_parts(whole.weight.units, count)[number - 1]
    }
}

// What to weigh for one of a mix's batches, which are numbered from 1 (R10). Only one is worked out
// at a time, since together they can be a hundred times the size of the mix.
pub fn batch_of(mix: Mix, count: BatchCount, number: Int) -> Mix {
  proved require 1 <= number <= count
  claim never panics
  claim is_batch_of(result, mix, count, number)

  // No batch is short of an item, or over, by as much as a tenth of a gram.
  claim every i, whole in mix.portions {
    -count < result.portions[i].weight.units * count - whole.weight.units < count
  }

  portions = mix.portions.map(portion => Portion {
    ..portion,
    weight: Grams.units(shares.equal_part(portion.weight.units, count, number - 1)),
  })

  prove every i, portion in portions { 0 <= portion.weight <= mix.portions[i].weight }
  prove portions.sum(portion => portion.weight.units) <= mix.weight.units
  Mix {
    name: mix.name,
    weight: Grams.units(portions.sum(portion => portion.weight.units)),
    portions,
  }
}

// Weighing every batch takes just what the whole mix does, of each item and in all.
pub proof fn batches_add_up(mix: Mix, count: BatchCount, batches: [Mix]) {
  require batches.size == count, every i, batch in batches { is_batch_of(batch, mix, count, i + 1) }

  claim every i, whole in mix.portions {
    batches.sum(batch => batch.portions[i].weight.units) == whole.weight.units
  }

  claim batches.sum(batch => batch.weight.units) == mix.weight.units

  prove every i, whole in mix.portions {
    batches.map(batch => batch.portions[i].weight.units)
      == shares.equal_parts(whole.weight.units, count)
  }

  first_items_add_up(mix, batches, mix.portions.size)
}

// Adds what a mix uses of other sections to the weights that are needed of them.
pub fn add_uses(edit needed: Map<Text, Grams>, mix: Mix) {
  proved require (every _, weight in needed { weight >= 0 }),
    needed.values().sum(weight => weight.units) + mix.weight.units <= Int.max_value()
  claim never panics
  claim every _, weight in needed { weight >= 0 }
  claim every name: Text {
    needed.has(name)
      == ((old needed).has(name) or any portion in mix.portions { matches(portion, :use, name) })
  }

  claim every name: Text {
    (needed.get(name) else 0).units
      == ((old needed).get(name) else 0).units + weight_of(mix.portions, :use, name)
  }

  claim needed.values().sum(weight => weight.units) + weight_without_uses(mix.portions)
    == (old needed).values().sum(weight => weight.units) + mix.weight.units

  for at, portion in mix.portions {
    invariant every _, weight in needed { weight >= 0 }
    invariant every name: Text {
      needed.has(name)
        == ((old needed).has(name) or any seen in mix.portions[..at] { matches(seen, :use, name) })
    }

    invariant every name: Text {
      (needed.get(name) else 0).units
        == ((old needed).get(name) else 0).units + weight_of(mix.portions[..at], :use, name)
    }

    invariant needed.values().sum(weight => weight.units) + weight_without_uses(mix.portions[..at])
      == (old needed).values().sum(weight => weight.units)
        + mix.portions[..at].sum(seen => seen.weight.units)

    if portion.kind == :use { needed.get_or_insert(portion.name, 0) += portion.weight }
  }
}

// Gives a mix for each section. A `use` only names a section further down, so each section's weight
// is complete by the time that it's reached.
pub fn scale(formula: Formula, dough_weight: DoughWeight) -> List<Mix> {
  claim never panics
  claim result.size == formula.sections.size
  claim every i, section in formula.sections { is_mix_of(result[i], section) }

  // R1: the first mix is the dough, and each other weighs just what all of the mixes use of it.
  claim result[0].weight == dough_weight
  claim every i in 1..result.size {
    result[i].weight.units == weight_of(portions_in(result), :use, result[i].name)
  }

  // The ingredients add up to the dough, so nothing is wasted and nothing runs short.
  claim weight_without_uses(portions_in(result)) == dough_weight.units

  spec sections = formula.sections

  // This only holds the sections that haven't been weighed yet.
  var needed = Map<Text, Grams>(), mixes = List<Mix>()
  needed[formula.sections[0].name] = dough_weight
  for index, section in formula.sections {
    invariant mixes.size == index and every i in 0..index { is_mix_of(mixes[i], sections[i]) }
    invariant every _, weight in needed { weight >= 0 }
    invariant every name: Text {
      if needed.has(name) {
        any later in index..sections.size { sections[later].name == name }
      }
    }

    invariant every later in index..sections.size {
      if later == 0 or any_lists(sections[..index], :use, sections[later].name) {
        needed.has(sections[later].name)
      }
    }

    invariant if index == 0 {
      needed.get(sections[0].name) == dough_weight
    } else {
      mixes[0].weight == dough_weight
    }

    invariant every later in max(index, 1)..sections.size {
      (needed.get(sections[later].name) else 0).units
        == weight_of(portions_in(mixes), :use, sections[later].name)
    }

    invariant every i in 1..index {
      mixes[i].weight.units == weight_of(portions_in(mixes), :use, mixes[i].name)
    }

    invariant weight_without_uses(portions_in(mixes)) >= 0
    invariant needed.values().sum(weight => weight.units) + weight_without_uses(portions_in(mixes))
      == dough_weight.units

    weight = needed.swap_remove(section.name) else panic("a later section is used further up")
    mix = weigh(section, weight, loss: none)
    prove every portion in mix.portions {
      if portion.kind == :use {
        any later in index + 1..sections.size { sections[later].name == portion.name }
      }
    }

    prove every i in 0..=index { weight_of(mix.portions, :use, sections[i].name) == 0 }
    prove portions_in(mixes + [mix]) == portions_in(mixes) + mix.portions
    add_uses(edit needed, mix)
    mixes.push(mix)
  }

  prove needed.size == 0
  mixes
}
