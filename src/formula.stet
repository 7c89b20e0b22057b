// Reads a formula file, and reports the first mistake in it.
import ./amounts { ItemPercent }
import ./failures { BadLine, Failure, Mistake }
import ./syntax { Kind }

pub data Item { line_number: Int, kind: Kind, percent: ItemPercent, name: Text }
pub data Section { line_number: Int, name: Text, items: List<Item> = [] }

// Only `read` makes one, so it has passed every check. The sections are in file order.
pub type Formula { pub readonly sections: List<Section> }

// The lines that have been read so far.
type Draft {
  sections: List<Section> = [],
  section_names: Set<Text> = Set(),
  current_items: Set<(Kind, Text)> = Set(),
  ingredient_kinds: Map<Text, Kind> = Map(),
}

fn Draft.start_section(edit self, line_number: Int, name: Str) {
  if @section_names.has(name) { fail Mistake.duplicate }

  @section_names.add(name)
  @current_items = Set()
  @sections.push(Section { line_number, name })
}

fn Draft.add_item(edit self, take item: Item) {
  require not @sections.is_empty()

  if not @current_items.add((item.kind, item.name)) { fail Mistake.duplicate }
  if item.kind != :use and @ingredient_kinds.get_or_insert(item.name, item.kind) != item.kind {
    fail Mistake.conflict
  }

  @sections[@sections.size - 1].items.push(item)
}

fn Draft.add_line(edit self, line_number: Int, text: Str) {
  line = syntax.read_line(text) else fail Mistake.syntax
  match line {
    :blank => {}
    :header(name) => @start_section(line_number, name)
    :item(kind, digits, name) => {
      if @sections.is_empty() { fail Mistake.syntax }
      percent = amounts.read_percent(digits) else fail Mistake.range
      @add_item(Item { line_number, kind, percent, name })
    }
  }
}

// The first pass, which finds the mistakes that don't depend on later lines.
fn read_sections(text: Str) -> List<Section> {
  var draft = Draft {}

  // `lines` drops a leading byte order mark.
  for index, line in text.lines() {
    line_number = index + 1
    draft.add_line(line_number, line) catch mistake { fail BadLine { line_number, mistake } }
  }

  draft.sections
}

fn Section.has_right_flour_total(self, is_first: Bool) -> Bool {
  flours = @items.filter(item => item.kind == :flour)
  if flours.is_empty() { return not is_first }
  flours.sum(flour => flour.percent) == 100
}

fn Section.header_mistake(self, is_first: Bool, is_used: Bool) -> Mistake? {
  if @items.is_empty() { return :empty }
  if not is_first and not is_used { return :unused }
  if not @has_right_flour_total(is_first) { return :flour_total }
  none
}

fn used_names(sections: [Section]) -> Set<Text> {
  var names = Set<Text>()
  for section in sections {
    for item in section.items {
      if item.kind == :use { names.add(item.name) }
    }
  }

  names
}

// The second pass, which finds the mistakes that only show once the whole file is read.
fn check_sections(sections: [Section]) {
  used = used_names(sections)
  var further_down = Set.of(sections.map(section => section.name))
  for index, section in sections {
    further_down.swap_remove(section.name)
    is_first = index == 0
    if section.header_mistake(is_first, used.has(section.name)) is some(mistake) {
      fail BadLine { line_number: section.line_number, mistake }
    }

    for item in section.items {
      if item.kind == :use and not further_down.has(item.name) {
        fail BadLine { line_number: item.line_number, mistake: :unknown }
      }
    }
  }
}

pub fn read(input: [u8]) -> Formula {
  text = input.utf8() else fail Failure.encoding
  sections = read_sections(text)
  check_sections(sections)
  if sections.is_empty() { fail Failure.empty }

  Formula { sections }
}
