// The spec's rules for a formula, as plain searches for claims to use. None of this is built.
part of formula

const max_list_size = 1 << 48

pub spec fn lists(items: [Item], kind: Kind, name: Text) -> Bool {
  any item in items { item.kind == kind and item.name == name }
}

pub spec fn any_lists(sections: [Section], kind: Kind, name: Text) -> Bool {
  any section in sections { lists(section.items, kind, name) }
}

pub spec fn has_section(sections: [Section], name: Text) -> Bool {
  any section in sections { section.name == name }
}

pub spec fn has_distinct_names(sections: [Section]) -> Bool {
  every i in 0..sections.size {
    every j in 0..i { sections[j].name != sections[i].name }
  }
}

pub spec fn has_distinct_items(section: Section) -> Bool {
  items = section.items
  every i in 0..items.size {
    every j in 0..i {
      items[j].kind != items[i].kind or items[j].name != items[i].name
    }
  }
}

pub spec fn has_no_conflict(sections: [Section]) -> Bool {
  every name: Text {
    not (any_lists(sections, :flour, name) and any_lists(sections, :add, name))
  }
}

pub spec fn loses_no_fraction(sections: [Section]) -> Bool {
  every section in sections {
    every item in section.items {
      item.kind == :use or not syntax.starts_with_fraction(item.name)
    }
  }
}

pub spec fn has_flour(section: Section) -> Bool {
  any item in section.items { item.kind == :flour }
}

// In thousandths of a percent.
pub spec fn flour_total(section: Section) -> Int {
  section.items.sum(item => if item.kind == :flour { item.percent.units } else { 0 })
}

// What the first pass finds wrong with a line that follows the sections `above`.
pub spec fn mistake_in_line(above: [Section], line: Line?) -> Mistake? {
  well_formed = line else return :syntax
  match well_formed {
    :blank => none
    :header(name) => if has_section(above, name) { :duplicate } else { none }
    :item(kind, digits, name) => {
      current = above.last() else return :syntax
      if not amounts.is_percent(digits) { return :syntax }
      if amounts.read_percent(digits) is none { return :range }
      if lists(current.items, kind, name) { return :duplicate }
      if kind == :flour and any_lists(above, :add, name) { return :conflict }
      if kind == :add and any_lists(above, :flour, name) { return :conflict }
      none
    }
  }
}

// The sections after one more line, which has no mistake. No list can reach `max_list_size`, but a
// spec function has to say what would happen if one did.
pub spec fn with_line(above: [Section], line_number: Int, line: Line?) -> [Section] {
  if not (0 <= line_number <= max_list_size) { return above }
  if line is some(:header(name)) { return above + [Section { line_number, name }] }
  some(:item(kind, digits, name)) = line else return above
  current = above.last() else return above
  if not amounts.is_percent(digits) or current.items.size >= max_list_size { return above }
  percent = amounts.read_percent(digits) else return above
  items = current.items + [Item { line_number, kind, percent, name }]
  above[..above.size - 1] + [Section { ..current, items }]
}

// True if the file has such a line, and it isn't one that's skipped as blank.
pub spec fn has_content(lines: [Str], line_number: Int) -> Bool {
  lines.get(line_number - 1) is some(line) and syntax.read_line(line) is not some(:blank)
}

// The sections that the lines hold, if none of them has a mistake.
pub spec fn sections_in(lines: [Str]) -> [Section] {
  claim every section in result {
    has_content(lines, section.line_number)
      and every item in section.items { has_content(lines, item.line_number) }
  }

  claim loses_no_fraction(result)

  last = lines.last() else return []
  with_line(sections_in(lines[..lines.size - 1]), lines.size, syntax.read_line(last))
}

// What the first pass finds wrong with a line, if it gets that far. Lines count from 1.
pub spec fn mistake_at(lines: [Str], line_number: Int) -> Mistake? {
  line = try lines.get(line_number - 1)
  mistake_in_line(sections_in(lines[..line_number - 1]), syntax.read_line(line))
}

// True if the first pass finds nothing wrong in the first `count` lines.
pub spec fn is_clean(lines: [Str], count: Int) -> Bool {
  every line_number in 1..=count { mistake_at(lines, line_number) is none }
}

// What the second pass finds wrong with the header of section `index`.
pub spec fn mistake_in_header(sections: [Section], index: Int) -> Mistake? {
  section = try sections.get(index)
  if section.items.size == 0 { return :empty }
  if index > 0 and not any_lists(sections, :use, section.name) { return :unused }
  if (index == 0 or has_flour(section)) and flour_total(section) != 100_000 { return :flour_total }
  none
}

// True if an item of section `index` is a `use` that names no section further down.
pub spec fn is_unknown(sections: [Section], index: Int, item: Item) -> Bool {
  item.kind == :use
    and not any later in max(index + 1, 0)..sections.size { sections[later].name == item.name }
}

// True if the second pass finds nothing wrong in section `index`.
pub spec fn is_sound(sections: [Section], index: Int) -> Bool {
  section = sections.get(index) else return false
  mistake_in_header(sections, index) is none
    and every item in section.items { not is_unknown(sections, index, item) }
}

// True if `bad` is the second pass's first mistake within section `index`.
pub spec fn is_first_in_section(sections: [Section], index: Int, bad: BadLine) -> Bool {
  section = sections.get(index) else return false
  if mistake_in_header(sections, index) is some(mistake) {
    return bad.line_number == section.line_number and bad.mistake == mistake
  }

  bad.mistake == :unknown and any at, item in section.items {
    bad.line_number == item.line_number
      and is_unknown(sections, index, item)
      and every above in section.items[..at] { not is_unknown(sections, index, above) }
  }
}

// True if `bad` is the first mistake that the second pass has to find.
pub spec fn is_first_mistake(sections: [Section], bad: BadLine) -> Bool {
  any index in 0..sections.size {
    is_first_in_section(sections, index, bad)
      and every above in 0..index { is_sound(sections, above) }
  }
}

// True if each section has items, and each `use` names a section further down.
pub spec fn is_complete(sections: [Section]) -> Bool {
  every index, section in sections {
    section.items.size > 0 and every item in section.items { not is_unknown(sections, index, item) }
  }
}
