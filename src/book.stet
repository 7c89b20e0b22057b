// Gathers the sections of several formula files, so that a mix that they share is made once (R7).
import ./failures { BadFile, BadLine }
import ./formula { Formula, Item, Section }
import ./syntax { Kind }

pub data FormulaFile { name: Text, formula: Formula }

// Has one section for each name, in the order of their last appearances.
pub type Book { pub readonly sections: List<Section> }

// The files that have been checked so far.
type Shelf {
  sections: List<Section> = [],
  places: Map<Text, Int> = Map(),
  items: Set<(Kind, Text)> = Set(),
}

fn Shelf.add(edit self, section: Section) {
  for item in section.items { @items.add((item.kind, item.name)) }
  @places[section.name] = @sections.size
  @sections.push(section)
}

// Leaves out the line numbers, which differ from file to file.
fn has_same_items(one: Section, other: Section) -> Bool {
  if one.items.size != other.items.size { return false }
  for index, item in one.items {
    twin = other.items[index]
    if item.kind != twin.kind or item.percent != twin.percent or item.name != twin.name {
      return false
    }
  }

  true
}

fn Shelf.conflicts_with(self, item: Item) -> Bool {
  match item.kind {
    :flour => @items.has((:add, item.name))
    :add => @items.has((:flour, item.name))
    :use => false
  }
}

// Finds the first line of a later file's section that disagrees with these files.
fn Shelf.first_clash(self, section: Section) -> BadLine? {
  if @places.get(section.name) is some(place) and not has_same_items(@sections[place], section) {
    return BadLine { line_number: section.line_number, mistake: :differs }
  }

  item = try section.items.first_where(item => @conflicts_with(item))
  BadLine { line_number: item.line_number, mistake: :conflict }
}

// What a section uses is further down in that same file, so it's still further down afterward.
fn keep_last_appearances(sections: [Section]) -> List<Section> {
  var kept = List<Section>(), names = Set<Text>()
  for section in reverse sections {
    if not names.has(section.name) {
      names.add(section.name)
      kept.push(section)
    }
  }

  kept.reverse()
  kept
}

// Fails at the first line that disagrees with an earlier file.
pub fn gather(files: [FormulaFile]) -> Book {
  var shelf = Shelf {}
  for file in files {
    for section in file.formula.sections {
      if shelf.first_clash(section) is some(bad) {
        fail BadFile { name: file.name, problem: :line(bad) }
      }
    }

    for section in file.formula.sections { shelf.add(section) }
  }

  Book { sections: keep_last_appearances(shelf.sections) }
}
