// Gathers the sections of several formula files, so that a mix that they share is made once (R7).
part book_rules, proofs/book

import ./failures { BadFile, BadLine, Failure }
import ./formula {
  Formula, Item, Section, any_lists, has_distinct_names, has_no_conflict, has_section, is_unknown,
  lists,
}
import ./syntax { Kind }

pub data FormulaFile { name: Text, formula: Formula }

// The sections are in the order of their last appearances.
pub type Book { pub readonly sections: List<Section> }
  claim has_distinct_names(@sections) and is_complete(@sections) and adds_nothing_used(@sections)

// The sections that have been checked so far.
type Shelf {
  sections: List<Section> = [],
  places: Map<Text, Int> = Map(),
  items: Set<(Kind, Text)> = Set(),
  outside_adds: Set<Text> = Set(),
}
  // The map and the sets only save searching the sections.
  claim every section in @sections { @places.has(section.name) }
  claim every name, place in @places {
    @sections.get(place) is some(section) and section.name == name
  }
  claim every kind: Kind, name: Text {
    @items.has((kind, name)) == any_lists(@sections, kind, name)
  }

  claim every name: Text { @outside_adds.has(name) == is_added_outside(@sections, name) }
  claim all_agree(@sections)

// Leaves out the line numbers, which differ from file to file.
fn has_same_items(one: Section, other: Section) -> Bool {
  claim result == is_alike(one, other)

  if one.items.size != other.items.size { return false }
  for index, item in one.items {
    twin = other.items[index]
    if item.kind != twin.kind or item.percent != twin.percent or item.name != twin.name {
      return false
    }
  }

  true
}

// An `add` inside the section of its own name, such as yesterday's levain, never conflicts with a
// `use`.
fn Shelf.conflicts_with(self, section: Section, at: Int, above: Set<(Kind, Text)>) -> Bool {
  proved require 0 <= at < section.items.size
  proved require every kind: Kind, name: Text {
    above.has((kind, name)) == has_item(section.items[..at], kind, name)
  }

  claim result == conflicts(@sections, section, at)

  item = section.items[at]
  name = item.name
  is_outside = name != section.name
  match item.kind {
    :flour => @items.has((:add, name))
    :add => @items.has((:flour, name))
      or (is_outside and (@items.has((:use, name)) or above.has((:use, name))))
    :use => @outside_adds.has(name) or (is_outside and above.has((:add, name)))
  }
}

// Finds the first line of a later section that disagrees with these, or with a line above it.
fn Shelf.first_clash(self, section: Section) -> BadLine? {
  claim if result is some(bad) {
    is_first_clash(@sections, section, bad)
  } else {
    not differs(@sections, section)
      and every at in 0..section.items.size { not conflicts(@sections, section, at) }
  }

  if @places.get(section.name) is some(place) and not has_same_items(@sections[place], section) {
    return BadLine { line_number: section.line_number, mistake: :differs }
  }

  var above = Set<(Kind, Text)>()
  for at, item in section.items {
    invariant every seen in 0..at { not conflicts(@sections, section, seen) }
    invariant every kind: Kind, name: Text {
      above.has((kind, name)) == has_item(section.items[..at], kind, name)
    }

    if @conflicts_with(section, at, above) {
      return BadLine { line_number: item.line_number, mistake: :conflict }
    }

    above.add((item.kind, item.name))
  }

  none
}

fn Shelf.add(edit self, section: Section) {
  proved require all_agree(@sections + [section])
  claim @sections == old @sections + [section]

  for at, item in section.items {
    invariant every kind: Kind, name: Text {
      @items.has((kind, name))
        == (any_lists(@sections, kind, name) or has_item(section.items[..at], kind, name))
    }

    invariant every name: Text {
      @outside_adds.has(name)
        == (is_added_outside(@sections, name)
          or (name != section.name and has_item(section.items[..at], :add, name)))
    }

    @items.add((item.kind, item.name))
    if item.kind == :add and item.name != section.name { @outside_adds.add(item.name) }
  }

  @places[section.name] = @sections.size
  @sections.push(section)
}

fn Shelf.add_formula(edit self, formula: Formula) {
  claim if succeeds { @sections == old @sections + formula.sections }
  claim if fails {
    fails Failure.line(bad) and is_first_in_file(old @sections, formula.sections, bad)
  }

  for at, section in formula.sections {
    invariant @sections == old @sections + formula.sections[..at]

    if @first_clash(section) is some(bad) { fail Failure.line(bad) }
    proof still_agree(@sections, section)
    @add(section)
  }
}

// What a section uses is further down in that same file, so it's still further down afterward.
fn keep_last_appearances(sections: [Section]) -> List<Section> {
  claim result == last_appearances(sections)

  var kept = List<Section>(), names = Set<Text>()
  for at, section in reverse sections {
    invariant kept.reversed() == last_appearances(sections[at..])
    invariant every name: Text { names.has(name) == has_section(sections[at..], name) }

    if not names.has(section.name) {
      names.add(section.name)
      kept.push(section)
    }
  }

  kept.reverse()
  kept
}

pub fn gather(files: [FormulaFile]) -> Book {
  claim never panics

  // Files are only refused for their first line that disagrees with an earlier one.
  claim if fails bad {
    bad.failure is :line(line) and any index, file in files {
      bad.name == file.name
        and is_first_in_file(sections_of(files[..index]), file.formula.sections, line)
    }
  }

  claim if succeeds { all_agree(sections_of(files)) }
  claim if succeeds { result.sections == last_appearances(sections_of(files)) }

  // No file's mix is lost, or made to another file's recipe.
  claim if succeeds {
    every section in sections_of(files) {
      any kept in result.sections { kept.name == section.name and is_alike(kept, section) }
    }
  }

  var shelf = Shelf {}
  for file in files {
    proof joined_is_complete(shelf.sections, file.formula.sections)
    shelf.add_formula(file.formula) catch failure { fail BadFile { name: file.name, failure } }
  }

  proof keeps_each_name_once(shelf.sections)
  proof stays_complete(shelf.sections)
  proof keeps_each_recipe(shelf.sections)
  prove shelf.sections == sections_of(files)
  Book { sections: keep_last_appearances(shelf.sections) }
}
