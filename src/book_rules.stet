// The spec's rules for several files, as plain searches for claims to use. None of this is built.
part of book

pub spec fn sections_of(files: [FormulaFile]) -> [Section] {
  files.flat_map(file => file.formula.sections)
}

// R7: the same items in the same order, with percentages of equal value.
pub spec fn is_alike(one: Section, other: Section) -> Bool {
  one.items.size == other.items.size and every i in 0..one.items.size {
    one.items[i].kind == other.items[i].kind
      and one.items[i].percent == other.items[i].percent
      and one.items[i].name == other.items[i].name
  }
}

// True if sections of one name are alike, and no ingredient is both a flour and an add.
pub spec fn all_agree(sections: [Section]) -> Bool {
  has_no_conflict(sections) and every one in sections {
    every other in sections { one.name != other.name or is_alike(one, other) }
  }
}

pub spec fn differs(earlier: [Section], section: Section) -> Bool {
  any other in earlier { other.name == section.name and not is_alike(other, section) }
}

pub spec fn conflicts(earlier: [Section], item: Item) -> Bool {
  (item.kind == :flour and any_lists(earlier, :add, item.name))
    or (item.kind == :add and any_lists(earlier, :flour, item.name))
}

// True if `bad` is the first line of the section that disagrees with the earlier ones.
pub spec fn is_first_clash(earlier: [Section], section: Section, bad: BadLine) -> Bool {
  if differs(earlier, section) {
    return bad.line_number == section.line_number and bad.mistake == :differs
  }

  bad.mistake == :conflict and any at, item in section.items {
    bad.line_number == item.line_number
      and conflicts(earlier, item)
      and every above in section.items[..at] { not conflicts(earlier, above) }
  }
}

// True if `bad` is the first line of a file's sections that disagrees with any before it.
pub spec fn is_first_in_file(earlier: [Section], sections: [Section], bad: BadLine) -> Bool {
  any at, section in sections {
    all_agree(earlier + sections[..at]) and is_first_clash(earlier + sections[..at], section, bad)
  }
}

// True if each section has items, and each `use` names a section further down.
pub spec fn is_complete(sections: [Section]) -> Bool {
  every index, section in sections {
    section.items.size > 0 and every item in section.items { not is_unknown(sections, index, item) }
  }
}

// Leaves out each section whose name comes again later.
pub spec fn last_appearances(sections: [Section]) -> [Section] {
  first = sections.first() else return []
  rest = last_appearances(sections[1..])
  if has_section(sections[1..], first.name) { rest } else { [first] + rest }
}
