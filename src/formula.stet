// Reads a formula file, and reports the first mistake in it.
part formula_rules

import ./amounts { ItemPercent }
import ./failures { BadLine, Failure, Mistake }
import ./syntax { Kind, Line }

pub data Item { line_number: Int, kind: Kind, percent: ItemPercent, name: Text }
pub data Section { line_number: Int, name: Text, items: List<Item> = [] }

// The sections are in file order.
pub type Formula { pub readonly sections: List<Section> }
  // There's a dough, and each section has something to split its weight among.
  claim @sections.size > 0 and every section in @sections { section.items.size > 0 }

  // Nothing is repeated, and no ingredient is both a flour and an add.
  claim has_distinct_names(@sections) and has_no_conflict(@sections)
  claim every section in @sections { has_distinct_items(section) }

  // No ingredient has lost a fraction of its percentage to its name.
  claim loses_no_fraction(@sections)

  // Flours total 100, and only a later section may have none.
  claim every index, section in @sections {
    flour_total(section) == 100_000 or (index > 0 and not has_flour(section))
  }

  // Each `use` names a section further down, and each later section is used further up.
  claim every index, section in @sections {
    every item in section.items { not is_unknown(@sections, index, item) }
  }

  claim every index in 1..@sections.size {
    any_lists(@sections[..index], :use, @sections[index].name)
  }

// The lines that have been read so far.
type Draft {
  sections: List<Section> = [],
  section_names: Set<Text> = Set(),
  current_items: Set<(Kind, Text)> = Set(),
  ingredient_kinds: Map<Text, Kind> = Map(),
}
  // The sets and the map only save searching the sections.
  claim every name: Text { @section_names.has(name) == has_section(@sections, name) }
  claim every kind: Kind, name: Text {
    @current_items.has((kind, name))
      == (@sections.last() is some(last) and lists(last.items, kind, name))
  }

  claim every kind: Kind, name: Text {
    (@ingredient_kinds.get(name) == kind) == (kind != :use and any_lists(@sections, kind, name))
  }

  claim has_distinct_names(@sections)
  claim every section in @sections { has_distinct_items(section) }

fn Draft.start_section(edit self, line_number: Int, name: Str) {
  if @section_names.has(name) { fail Mistake.duplicate }

  @section_names.add(name)
  @current_items = Set()
  @sections.push(Section { line_number, name })
}

fn Draft.add_item(edit self, take item: Item) {
  require not @sections.is_empty()

  key = (item.kind, item.name)
  if @current_items.has(key) { fail Mistake.duplicate }
  if item.kind != :use and @ingredient_kinds.get_or_insert(item.name, item.kind) != item.kind {
    fail Mistake.conflict
  }

  @current_items.add(key)
  @sections[@sections.size - 1].items.push(item)
}

fn Draft.add_line(edit self, line_number: Int, text: Str) {
  proved require 0 <= line_number <= max_list_size
  claim succeeds == (mistake_in_line(old @sections, syntax.read_line(text)) is none)
  claim if fails mistake {
    mistake_in_line(old @sections, syntax.read_line(text)) == mistake
  }

  claim if succeeds {
    @sections == with_line(old @sections, line_number, syntax.read_line(text))
  }

  line = syntax.read_line(text) else fail Mistake.syntax
  match line {
    :blank => {}
    :header(name) => @start_section(line_number, name)
    :item(kind, digits, name) => {
      if @sections.is_empty() { fail Mistake.syntax }
      percent = amounts.read_percent(digits) else fail Mistake.range
      @add_item(Item { line_number, kind, percent, name })
    }
  }
}

// The first pass, which finds the mistakes that don't depend on later lines.
fn read_sections(text: Str) -> List<Section> {
  claim succeeds == is_clean(text.lines(), text.lines().size)
  claim if succeeds { result == sections_in(text.lines()) }
  claim if fails {
    fails Failure.line(bad)
      and mistake_at(text.lines(), bad.line_number) == bad.mistake
      and is_clean(text.lines(), bad.line_number - 1)
  }

  claim if succeeds { has_distinct_names(result) and has_no_conflict(result) }
  claim if succeeds {
    every section in result { has_distinct_items(section) }
  }

  var draft = Draft {}

  // `lines` drops a leading byte order mark.
  lines = text.lines()
  for index, line in lines {
    invariant draft.sections == sections_in(lines[..index]) and is_clean(lines, index)

    line_number = index + 1
    draft.add_line(line_number, line) catch mistake {
      fail Failure.line(BadLine { line_number, mistake })
    }
  }

  draft.sections
}

fn Section.has_right_flour_total(self, is_first: Bool) -> Bool {
  claim result == (flour_total(self) == 100_000 or not (is_first or has_flour(self)))

  flours = @items.filter(item => item.kind == :flour)
  if flours.is_empty() { return not is_first }

  // An i128 has room for any number of flours.
  flours.sum(flour => i128(flour.percent.units)) == 100_000
}

fn Section.header_mistake(self, is_first: Bool, is_used: Bool) -> Mistake? {
  if @items.is_empty() { return :empty }
  if not is_first and not is_used { return :unused }
  if not @has_right_flour_total(is_first) { return :flour_total }
  none
}

fn used_names(sections: [Section]) -> Set<Text> {
  claim every name: Text { result.has(name) == any_lists(sections, :use, name) }

  var names = Set<Text>()
  for index, section in sections {
    for at, item in section.items {
      invariant every name: Text {
        names.has(name)
          == (any_lists(sections[..index], :use, name) or lists(section.items[..at], :use, name))
      }

      if item.kind == :use { names.add(item.name) }
    }
  }

  names
}

// The second pass, which finds the mistakes that only show once the whole file is read.
fn check_sections(sections: [Section]) {
  proved require has_distinct_names(sections)
  claim succeeds == every index in 0..sections.size { is_sound(sections, index) }
  claim if fails { fails Failure.line(bad) and is_first_mistake(sections, bad) }

  used = used_names(sections)
  var further_down = Set.of(sections.map(section => section.name))
  for index, section in sections {
    invariant every above in 0..index { is_sound(sections, above) }
    invariant every name: Text {
      further_down.has(name) == any later in index..sections.size { sections[later].name == name }
    }

    further_down.swap_remove(section.name)
    is_first = index == 0
    if section.header_mistake(is_first, used.has(section.name)) is some(mistake) {
      fail Failure.line(BadLine { line_number: section.line_number, mistake })
    }

    for at, item in section.items {
      invariant every seen in section.items[..at] { not is_unknown(sections, index, seen) }

      if item.kind == :use and not further_down.has(item.name) {
        fail Failure.line(BadLine { line_number: item.line_number, mistake: :unknown })
      }
    }
  }
}

pub fn read(input: [u8]) -> Formula {
  // The first failure in the spec's order is the one that's reported. If there's none, the formula
  // is accepted, and holds just what its lines say.
  claim if input.utf8() is some(text) {
    lines = text.lines()
    sections = sections_in(lines)
    if not is_clean(lines, lines.size) {
      fails Failure.line(bad)
        and mistake_at(lines, bad.line_number) == bad.mistake
        and is_clean(lines, bad.line_number - 1)
    } else if not every index in 0..sections.size { is_sound(sections, index) } {
      fails Failure.line(bad) and is_first_mistake(sections, bad)
    } else if sections.size == 0 {
      fails Failure.empty
    } else {
      succeeds and result.sections == sections
    }
  } else {
    fails Failure.encoding
  }

  // Nobody is sent to a line that isn't there, or that has nothing on it to mend.
  claim if fails Failure.line(bad) {
    input.utf8() is some(text) and has_content(text.lines(), bad.line_number)
  }

  // No formula is accepted with a refused character anywhere in it, even in a comment.
  claim if succeeds {
    input.utf8() is some(text) and every line in text.lines() { syntax.is_plain_text(line) }
  }

  // Nor is one accepted that would lose a name's number to a comment.
  claim if succeeds {
    input.utf8() is some(text) and every line in text.lines() { not syntax.cuts_off_number(line) }
  }

  text = input.utf8() else fail Failure.encoding
  sections = read_sections(text)
  prove every index, line in text.lines() { syntax.is_plain_text(line) } by {
    prove mistake_at(text.lines(), index + 1) is none
  }

  check_sections(sections)
  if sections.is_empty() { fail Failure.empty }

  Formula { sections }
}
