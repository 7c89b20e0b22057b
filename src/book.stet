// Gathers the sections of a day's formulas, so that a mix that they share is made once (R7). It
// refuses sections of one name that differ, and items that conflict, in one file or across several:
// a flour with an `add` of its name, or an `add` with a `use` (P8).
part book_rules, proofs/book

import ./failures { BadFile, BadLine, Failure }
import ./formula {
  Formula, Item, Section, any_lists, has_distinct_names, has_no_conflict, has_section, is_complete,
  lists,
}

pub data FormulaFile { name: Text, formula: Formula }

// The sections are in the order of their last appearances.
pub type Book { pub readonly sections: List<Section> }
  claim has_distinct_names(@sections) and is_complete(@sections) and adds_nothing_used(@sections)

// What an item does with its name. An `add` inside the section of its own name, such as yesterday's
// levain, is set apart, since it doesn't conflict with a `use`.
type Role = flour | outside_add | own_add | use

fn role_of(item: Item, section: Section) -> Role {
  match item.kind {
    :flour => :flour
    :add => if item.name == section.name { :own_add } else { :outside_add }
    :use => :use
  }
}

// True if a name can't take this role, after the roles that earlier lines have given it.
fn conflicts_with(earlier: Set<(Role, Text)>, role: Role, name: Text) -> Bool {
  match role {
    :flour => earlier.has((:outside_add, name)) or earlier.has((:own_add, name))
    :outside_add => earlier.has((:flour, name)) or earlier.has((:use, name))
    :own_add => earlier.has((:flour, name))
    :use => earlier.has((:outside_add, name))
  }
}

// The sections that have been checked so far.
type Shelf {
  sections: List<Section> = [],
  places: Map<Text, Int> = Map(),
  roles: Set<(Role, Text)> = Set(),
}
  // The map and the set only save searching the sections.
  claim every section in @sections { @places.has(section.name) }
  claim every name, place in @places {
    @sections.get(place) is some(section) and section.name == name
  }
  claim every role: Role, name: Text { @roles.has((role, name)) == has_role(@sections, role, name) }

  claim all_agree(@sections)

// Leaves out the line numbers, which differ from file to file.
fn has_same_items(one: Section, other: Section) -> Bool {
  claim result == is_alike(one, other)

  if one.items.size != other.items.size { return false }
  for index, item in one.items {
    twin = other.items[index]
    if item.kind != twin.kind or item.percent != twin.percent or item.name != twin.name {
      return false
    }
  }

  true
}

// Checks a section line by line, and puts it on the shelf. It takes the shelf, so that a failure
// can't leave one behind with the roles of half a section.
fn Shelf.with_section(take self, section: Section) -> Shelf {
  proved require has_no_conflict([section])
  claim if succeeds { result.sections == old @sections + [section] }
  claim if succeeds {
    not differs(old @sections, section)
      and every at in 0..section.items.size { not conflicts(old @sections, section, at) }
  }

  claim if fails {
    fails Failure.line(bad) and is_first_clash(old @sections, section, bad)
  }

  if @places.get(section.name) is some(place) and not has_same_items(@sections[place], section) {
    fail Failure.line(BadLine { line_number: section.line_number, mistake: :differs })
  }

  for at, item in section.items {
    invariant every above in 0..at { not conflicts(@sections, section, above) }
    invariant every seen: Role, name: Text {
      @roles.has((seen, name))
        == (has_role(@sections, seen, name) or gives_role(section, at, seen, name))
    }

    role = role_of(item, section)

    // The roles give just the spec's conflicts.
    prove conflicts_with(@roles, role, item.name) == conflicts(@sections, section, at)
    if conflicts_with(@roles, role, item.name) {
      fail Failure.line(BadLine { line_number: item.line_number, mistake: :conflict })
    }

    @roles.add((role, item.name))
  }

  proof still_agree(@sections, section)
  @places[section.name] = @sections.size
  @sections.push(section)
  self
}

fn Shelf.with_formula(take self, formula: Formula) -> Shelf {
  claim if succeeds { result.sections == old @sections + formula.sections }
  claim if fails {
    fails Failure.line(bad) and is_first_in_file(old @sections, formula.sections, bad)
  }

  var shelf = self
  for at, section in formula.sections {
    invariant shelf.sections == old @sections + formula.sections[..at]

    shelf = shelf.with_section(section)
  }

  shelf
}

// What a section uses is further down in that same file, so it's still further down afterward.
fn keep_last_appearances(sections: [Section]) -> List<Section> {
  claim result == last_appearances(sections)

  var kept = List<Section>(), names = Set<Text>()
  for at, section in reverse sections {
    invariant kept.reversed() == last_appearances(sections[at..])
    invariant every name: Text { names.has(name) == has_section(sections[at..], name) }

    if not names.has(section.name) {
      names.add(section.name)
      kept.push(section)
    }
  }

  kept.reverse()
  kept
}

pub fn gather(files: [FormulaFile]) -> Book {
  claim never panics

  // Files are only refused for their first line that disagrees with an earlier one.
  claim if fails bad {
    bad.failure is :line(line) and any index, file in files {
      bad.name == file.name
        and is_first_in_file(sections_of(files[..index]), file.formula.sections, line)
    }
  }

  claim if succeeds { all_agree(sections_of(files)) }
  claim if succeeds { result.sections == last_appearances(sections_of(files)) }

  // No file's mix is lost, or made to another file's recipe.
  claim if succeeds {
    every section in sections_of(files) {
      any kept in result.sections { kept.name == section.name and is_alike(kept, section) }
    }
  }

  var shelf = Shelf {}
  for file in files {
    proof joined_is_complete(shelf.sections, file.formula.sections)
    shelf = shelf.with_formula(file.formula) catch failure {
      fail BadFile { name: file.name, failure }
    }
  }

  proof keeps_each_name_once(shelf.sections)
  proof stays_complete(shelf.sections)
  proof keeps_each_recipe(shelf.sections)
  prove shelf.sections == sections_of(files)
  Book { sections: keep_last_appearances(shelf.sections) }
}
