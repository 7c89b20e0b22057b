// Adds up each ingredient over all of the mixes (R4).
part ingredient_rules, proofs/ingredients

import ./amounts { Grams }
import ./mixes { Mix, Portion, matches, portions_in, weight_of, weight_without_uses }
import ./syntax { Kind }

// An entry for each ingredient, with what the flours weigh and what all of them do.
pub data Totals { flours: List<Portion>, adds: List<Portion>, total_flour: Grams, weight: Grams }

// Gives one entry for each ingredient, in order of first appearance.
pub fn merge(portions: [Portion]) -> List<Portion> {
  // P3: each kind and name that appears has an entry, unless it's a `use`.
  claim every portion in portions {
    portion.kind == :use or any entry in result { matches(entry, portion.kind, portion.name) }
  }

  // P3: none has two entries.
  claim every i in 0..result.size {
    every j in 0..i { not matches(result[j], result[i].kind, result[i].name) }
  }

  // P3: there are no other entries.
  claim every entry in result {
    entry.kind != :use and any portion in portions { matches(portion, entry.kind, entry.name) }
  }

  // P3: an entry weighs the sum of the portions that match it.
  claim every entry in result {
    entry.weight.units == weight_of(portions, entry.kind, entry.name)
  }

  // No weight is lost or counted twice.
  claim result.sum(entry => entry.weight.units) == weight_without_uses(portions)
  claim flour_weight(result) == flour_weight(portions)

  // The entries are in order of first appearance.
  claim every i in 0..result.size {
    every j in 0..i {
      first_place(portions, result[j]) < first_place(portions, result[i])
    }
  }

  var totals = Map<(Kind, Text), Grams>()
  for at, portion in portions {
    invariant every seen in portions[..at] {
      seen.kind == :use or totals.has((seen.kind, seen.name))
    }

    invariant every key, _ in totals {
      key.0 != :use and any seen in portions[..at] { matches(seen, key.0, key.1) }
    }

    invariant every kind: Kind, name: Text {
      kind == :use
        or (totals.get((kind, name)) else 0).units == weight_of(portions[..at], kind, name)
    }

    invariant totals.values().sum(weight => weight.units) == weight_without_uses(portions[..at])
    invariant totals.entry_list()
        .sum(entry => if entry.key.0 == :flour { entry.value.units } else { 0 })
      == flour_weight(portions[..at])

    spec entries = totals.entry_list()

    invariant every i in 0..entries.size {
      place_of(portions, entries[i].key.0, entries[i].key.1) < at and every j in 0..i {
        place_of(portions, entries[j].key.0, entries[j].key.1)
          < place_of(portions, entries[i].key.0, entries[i].key.1)
      }
    }

    prove if portion.kind != :use and every each in portions { each.weight >= 0 } {
      0
        <= weight_of(portions[..at], portion.kind, portion.name) + portion.weight.units
        <= weight_without_uses(portions)
    }

    if portion.kind != :use {
      totals.get_or_insert((portion.kind, portion.name), 0) += portion.weight
    }
  }

  totals.entry_list()
    .map(entry => Portion { kind: entry.key.0, name: entry.key.1, weight: entry.value })
}

// `merge` takes any portions, as P3 says. These are ones whose sums can't overflow.
fn merge_weighed(portions: [Portion]) -> List<Portion> {
  proved require weight_without_uses(portions) <= Int.max_value(),
    every portion in portions { portion.weight >= 0 }
  claim never panics

  merge(portions)
}

fn total_weight(portions: [Portion]) -> Grams {
  spec total = portions.sum(portion => portion.weight.units)
  proved require total <= Int.max_value(), every portion in portions { portion.weight >= 0 }
  claim never panics
  claim result.units == total

  Grams.units(portions.sum(portion => portion.weight.units))
}

// Gives the ingredients of the overall formula, or of a day's sheet.
pub fn add_up(mixes: [Mix]) -> Totals {
  spec weighed = portions_in(mixes)
  proved require weight_without_uses(weighed) <= Int.max_value()
  claim never panics
  claim lists_each_once(result.flours, :flour, weighed)
  claim lists_each_once(result.adds, :add, weighed)
  claim every flour in result.flours { flour.weight >= 0 }
  claim every add in result.adds { 0 <= add.weight <= result.weight }

  // No weight is lost or counted twice.
  claim result.total_flour.units
    == result.flours.sum(flour => flour.weight.units)
    == flour_weight(weighed)
  claim result.weight.units
    == result.total_flour.units + result.adds.sum(add => add.weight.units)
    == weight_without_uses(weighed)

  portions = mixes.flat_map(mix => mix.portions)
  prove every portion in portions { portion.weight >= 0 }
  merged = merge_weighed(portions)
  prove every entry in merged { entry.weight >= 0 }
  proof kinds_add_up(merged)
  proof kind_is_listed_once(:flour, merged, portions)
  proof kind_is_listed_once(:add, merged, portions)

  flours = merged.filter(entry => entry.kind == :flour)
  adds = merged.filter(entry => entry.kind == :add)
  prove every flour in flours { flour.weight >= 0 }
  prove every add in adds { add.weight >= 0 }
  total_flour = total_weight(flours)
  weight = total_flour + total_weight(adds)
  Totals { flours, adds, total_flour, weight }
}
