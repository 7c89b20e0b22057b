// Adds up each ingredient over all of the mixes (R4).
import ./amounts { Grams }
import ./mixes { Portion, matches, weight_of, weight_without_uses }
import ./syntax { Kind }

// Where an entry's ingredient first appears, or the list's size if it doesn't.
pub spec fn first_place(portions: [Portion], entry: Portion) -> Int {
  place_of(portions, entry.kind, entry.name)
}

spec fn place_of(portions: [Portion], kind: Kind, name: Text) -> Int {
  portions.find_where(portion => matches(portion, kind, name)) else portions.size
}

// In tenths of a gram.
pub spec fn flour_weight(portions: [Portion]) -> Int {
  portions.sum(portion => if portion.kind == :flour { portion.weight.units } else { 0 })
}

// Gives one entry for each ingredient, in order of first appearance.
pub fn merge(portions: [Portion]) -> List<Portion> {
  // P3: each kind and name that appears has an entry, unless it's a `use`.
  claim every portion in portions {
    portion.kind == :use or any entry in result { matches(entry, portion.kind, portion.name) }
  }

  // P3: none has two entries.
  claim every i in 0..result.size {
    every j in 0..i { not matches(result[j], result[i].kind, result[i].name) }
  }

  // P3: there are no other entries.
  claim every entry in result {
    entry.kind != :use and any portion in portions { matches(portion, entry.kind, entry.name) }
  }

  // P3: an entry weighs the sum of the portions that match it.
  claim every entry in result {
    entry.weight.units == weight_of(portions, entry.kind, entry.name)
  }

  // No weight is lost or counted twice.
  claim result.sum(entry => entry.weight.units) == weight_without_uses(portions)
  claim flour_weight(result) == flour_weight(portions)

  // The entries are in order of first appearance.
  claim every i in 0..result.size {
    every j in 0..i {
      first_place(portions, result[j]) < first_place(portions, result[i])
    }
  }

  var totals = Map<(Kind, Text), Grams>()
  for at, portion in portions {
    invariant every seen in portions[..at] {
      seen.kind == :use or totals.has((seen.kind, seen.name))
    }

    invariant every key, _ in totals {
      key.0 != :use and any seen in portions[..at] { matches(seen, key.0, key.1) }
    }

    invariant every kind: Kind, name: Text {
      kind == :use
        or (totals.get((kind, name)) else 0).units == weight_of(portions[..at], kind, name)
    }

    invariant totals.values().sum(weight => weight.units) == weight_without_uses(portions[..at])
    invariant totals.entry_list()
        .sum(entry => if entry.key.0 == :flour { entry.value.units } else { 0 })
      == flour_weight(portions[..at])

    spec entries = totals.entry_list()

    invariant every i in 0..entries.size {
      place_of(portions, entries[i].key.0, entries[i].key.1) < at and every j in 0..i {
        place_of(portions, entries[j].key.0, entries[j].key.1)
          < place_of(portions, entries[i].key.0, entries[i].key.1)
      }
    }

    prove if portion.kind != :use and every each in portions { each.weight >= 0 } {
      0
        <= weight_of(portions[..at], portion.kind, portion.name) + portion.weight.units
        <= weight_without_uses(portions)
    }

    if portion.kind != :use {
      totals.get_or_insert((portion.kind, portion.name), 0) += portion.weight
    }
  }

  totals.entry_list()
    .map(entry => Portion { kind: entry.key.0, name: entry.key.1, weight: entry.value })
}
