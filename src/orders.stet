// Reads an orders file, and reports the first mistake in it.
import ./amounts { Count, DoughWeight, ItemPercent }
import ./book { Book }
import ./failures { BadLine, Failure, Mistake }
import ./syntax

pub data Make { count: Count, piece_weight: DoughWeight, name: Text }

// The makes are in file order, and the losses go by their section's name.
pub type Orders {
  pub readonly makes: List<Make> = [],
  pub readonly losses: Map<Text, ItemPercent> = Map(),
}

fn Orders.add_line(edit self, text: Str, section_names: Set<Text>) {
  line = syntax.read_order_line(text) else fail Mistake.syntax
  match line {
    :blank => {}
    :make(digits, grams, name) => {
      count = amounts.read_count(digits) else fail Mistake.range
      piece_weight = amounts.read_dough_weight(grams) else fail Mistake.range
      if not section_names.has(name) { fail Mistake.unknown }
      @makes.push(Make { count, piece_weight, name })
    }
    :loss(digits, name) => {
      percent = amounts.read_percent(digits) else fail Mistake.range
      if not section_names.has(name) { fail Mistake.unknown }
      if @losses.has(name) { fail Mistake.duplicate }
      @losses[name] = percent
    }
  }
}

pub fn read(input: [u8], book: Book) -> Orders {
  text = input.utf8() else fail Failure.encoding
  section_names = Set.of(book.sections.map(section => section.name))
  var orders = Orders {}
  for index, line in text.lines() {
    orders.add_line(line, section_names) catch mistake {
      fail BadLine { line_number: index + 1, mistake }
    }
  }

  if orders.makes.is_empty() { fail Failure.empty }
  orders
}
