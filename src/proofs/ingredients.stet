part of ingredients

// Each entry of a merged list is either a flour or an add.
proof fn kinds_add_up(merged: [Portion]) {
  require every entry in merged { entry.kind != :use }

  spec flours = merged.filter(entry => entry.kind == :flour).sum(entry => entry.weight.units)
  spec adds = merged.filter(entry => entry.kind == :add).sum(entry => entry.weight.units)
  claim flours == flour_weight(merged)
  claim flours + adds == merged.sum(entry => entry.weight.units)
}

// The requirements on `merged` are what `merge` claims.
proof fn kind_is_listed_once(kind: Kind, merged: [Portion], portions: [Portion]) {
  spec chosen = merged.filter(entry => entry.kind == kind)

  require kind != :use
  require every portion in portions {
    portion.kind == :use or any entry in merged { matches(entry, portion.kind, portion.name) }
  }

  require every entry in merged {
    entry.weight.units == weight_of(portions, entry.kind, entry.name)
      and any portion in portions { matches(portion, entry.kind, entry.name) }
  }

  require every i in 0..merged.size {
    every j in 0..i {
      first_place(portions, merged[j]) < first_place(portions, merged[i])
    }
  }

  claim lists_each_once(chosen, kind, portions)
}
