part of book

proof fn still_agree(earlier: [Section], section: Section) {
  require all_agree(earlier), not differs(earlier, section)
  require every at in 0..section.items.size { not conflicts(earlier, section, at) }
  require every name: Text {
    not (lists(section.items, :flour, name) and lists(section.items, :add, name))
  }

  claim all_agree(earlier + [section])
}

proof fn joined_is_complete(first: [Section], second: [Section]) {
  require is_complete(first), is_complete(second)
  claim is_complete(first + second)
}

proof fn keeps_each_name_once(sections: [Section]) {
  spec kept = last_appearances(sections)
  claim has_distinct_names(kept)
  claim every section in kept { sections.has(section) }
  claim every name: Text { has_section(kept, name) == has_section(sections, name) }

  if sections.size > 0 { keeps_each_name_once(sections[1..]) }
}

proof fn stays_complete(sections: [Section]) {
  require is_complete(sections)
  claim is_complete(last_appearances(sections))

  if sections.size > 0 {
    rest = sections[1..]
    stays_complete(rest)
    keeps_each_name_once(rest)
    prove every item in sections[0].items { item.kind != :use or has_section(rest, item.name) }
  }
}

proof fn keeps_each_recipe(sections: [Section]) {
  require all_agree(sections)
  claim every section in sections {
    any kept in last_appearances(sections) { kept.name == section.name and is_alike(kept, section) }
  }
}
