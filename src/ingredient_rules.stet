// The spec's rule for adding up ingredients, for claims to use. None of this is built.
part of ingredients

// Where an entry's ingredient first appears, or the list's size if it doesn't.
pub spec fn first_place(portions: [Portion], entry: Portion) -> Int {
  place_of(portions, entry.kind, entry.name)
}

spec fn place_of(portions: [Portion], kind: Kind, name: Text) -> Int {
  portions.find_where(portion => matches(portion, kind, name)) else portions.size
}

// In tenths of a gram.
pub spec fn flour_weight(portions: [Portion]) -> Int {
  portions.sum(portion => if portion.kind == :flour { portion.weight.units } else { 0 })
}

// R4: the entries have each ingredient of one kind once, with all of its weight, in order of first
// appearance.
pub spec fn lists_each_once(entries: [Portion], kind: Kind, portions: [Portion]) -> Bool {
  opaque
  (every portion in portions {
    portion.kind != kind or any entry in entries { entry.name == portion.name }
  })
    and (every entry in entries {
      entry.kind == kind
        and entry.weight.units == weight_of(portions, kind, entry.name)
        and any portion in portions { matches(portion, kind, entry.name) }
    })
    and every i in 0..entries.size {
      every j in 0..i {
        first_place(portions, entries[j]) < first_place(portions, entries[i])
      }
    }
}
