// The spec's rules for a day's formulas (R7 and the day's third check), as plain searches for
// claims to use. None of this is built.
part of book

pub spec fn sections_of(files: [FormulaFile]) -> [Section] {
  files.flat_map(file => file.formula.sections)
}

// R7: the same items in the same order, with percentages of equal value.
pub spec fn is_alike(one: Section, other: Section) -> Bool {
  one.items.size == other.items.size and every i in 0..one.items.size {
    one.items[i].kind == other.items[i].kind
      and one.items[i].percent == other.items[i].percent
      and one.items[i].name == other.items[i].name
  }
}

// True if there's an `add` of this name outside the section of that name.
pub spec fn is_added_outside(sections: [Section], name: Text) -> Bool {
  any section in sections { section.name != name and lists(section.items, :add, name) }
}

pub spec fn adds_nothing_used(sections: [Section]) -> Bool {
  every name: Text {
    not (is_added_outside(sections, name) and any_lists(sections, :use, name))
  }
}

// True if sections of one name are alike, and no add conflicts with a flour or a `use`.
pub spec fn all_agree(sections: [Section]) -> Bool {
  has_no_conflict(sections) and adds_nothing_used(sections) and every one in sections {
    every other in sections { one.name != other.name or is_alike(one, other) }
  }
}

pub spec fn differs(earlier: [Section], section: Section) -> Bool {
  any other in earlier { other.name == section.name and not is_alike(other, section) }
}

// True if a section's item `at` conflicts with one in an earlier section, or above it in its own.
pub spec fn conflicts(earlier: [Section], section: Section, at: Int) -> Bool {
  item = section.items.get(at) else return false
  name = item.name
  above = section.items[..at]
  is_outside = name != section.name
  match item.kind {
    :flour => any_lists(earlier, :add, name)
    :add => any_lists(earlier, :flour, name)
      or (is_outside and (any_lists(earlier, :use, name) or lists(above, :use, name)))
    :use => is_added_outside(earlier, name) or (is_outside and lists(above, :add, name))
  }
}

// True if `bad` is the first line of the section that disagrees with an earlier section, or with
// a line above it in its own.
pub spec fn is_first_clash(earlier: [Section], section: Section, bad: BadLine) -> Bool {
  if differs(earlier, section) {
    return bad.line_number == section.line_number and bad.mistake == :differs
  }

  bad.mistake == :conflict and any at, item in section.items {
    bad.line_number == item.line_number
      and conflicts(earlier, section, at)
      and every above in 0..at { not conflicts(earlier, section, above) }
  }
}

// True if `bad` is the first line of a file's sections that disagrees with any before it.
pub spec fn is_first_in_file(earlier: [Section], sections: [Section], bad: BadLine) -> Bool {
  any at, section in sections {
    all_agree(earlier + sections[..at]) and is_first_clash(earlier + sections[..at], section, bad)
  }
}

// True if one of a section's first `count` items has this name and role.
spec fn gives_role(section: Section, count: Int, role: Role, name: Text) -> Bool {
  if not (0 <= count <= section.items.size) { return false }
  items = section.items[..count]
  match role {
    :flour => lists(items, :flour, name)
    :outside_add => lists(items, :add, name) and name != section.name
    :own_add => lists(items, :add, name) and name == section.name
    :use => lists(items, :use, name)
  }
}

spec fn has_role(sections: [Section], role: Role, name: Text) -> Bool {
  any section in sections { gives_role(section, section.items.size, role, name) }
}

// Leaves out each section whose name comes again later.
pub spec fn last_appearances(sections: [Section]) -> [Section] {
  first = sections.first() else return []
  rest = last_appearances(sections[1..])
  if has_section(sections[1..], first.name) { rest } else { [first] + rest }
}
